// Counts an innings' legal balls into overs, and numbers its deliveries.
import ./laws

const balls_per_over = 6

// The over that had the last legal ball, or the first over if there's been none. It has had
// `bowled` legal balls, and ends once it has had `length`.
pub type Over { number: Size, bowled: Size, length: Size }

pub fn Over.first() -> Over { Over { number: 0, bowled: 0, length: balls_per_over } }

pub spec fn Over.count(self) -> laws.OverCount {
  laws.OverCount { number: @number, bowled: @bowled, length: @length }
}

pub fn Over.has_ended(self) -> Bool { @bowled == @length }

// The number of the next delivery, from 0.1 in the first over. One that isn't a legal ball has the
// same number as the delivery after it.
pub fn Over.next_ball(self) -> Text {
  claim result == @count().next_ball()

  if @has_ended() { @first_of_next() } else { @next_of_this() }
}

// The overs so far as a card gives them, such as 1.2. One that's running long is already whole.
pub fn Over.so_far(self) -> Text {
  if @has_ended() or @bowled >= balls_per_over { "{@number + 1}.0" } else { "{@number}.{@bowled}" }
}

// Ends the over early, or lets it go on for one more ball, if that gives the next delivery the
// number that the scorer is certain of.
pub fn Over.move_end_for(edit self, ball: Str) {
  claim @count() == (old self).count().with_certain(ball)

  if @has_ended() {
    if ball == @next_of_this() { @length += 1 }
  } else if @bowled > 0 and ball == @first_of_next() {
    @length = @bowled
  }
}

pub fn Over.add_legal_ball(edit self) {
  claim @count() == (old self).count().after_legal_ball()

  if @has_ended() {
    self = Over { number: @number + 1, bowled: 0, length: balls_per_over }
  }

  @bowled += 1
}

fn Over.next_of_this(self) -> Text { spell_ball(@number, @bowled + 1) }

fn Over.first_of_next(self) -> Text { spell_ball(@number + 1, 1) }

fn spell_ball(over: Int, ball: Int) -> Text { "{over}.{ball}" }
