// Plays a match, and writes it down as a careful scorer would, with a ! only where README.md asks
// for one. This knows what happened, and not how the replay reads a mark, so it would catch a rule
// that the code, the laws and the model all have wrong.
import random
import ./book as books
import ./card { Card }
import ./replay
import ./report

const team: List<Text> = ["Asha", "Ben", "Cal", "Dev", "Eve", "Fay", "Gus", "Hal"]

// The batters stay at their `ends`, and the bowling moves. `bowled` counts this over's legal balls.
// `returned` is a batter who has come back from retiring, until a line has named him.
data Match {
  rng: random.Rng,
  ends: List<Text>,
  to_come: List<Text>,
  retired: List<Text> = [],
  returned: Text? = none,
  runs: Map<Text, Int> = Map(),
  total: Int = 0,
  wickets: Int = 0,
  over: Int = 0,
  bowled: Int = 0,
  marks_number: Bool = false,
  written: Text,
}

fn Match.striker(self) -> Text { @ends[@over % 2] }

fn Match.name_at(edit self, end: Int) -> Text {
  if @returned != @ends[end] { return @ends[end] }
  @returned = none
  @ends[end] + "!"
}

fn Match.write(edit self, result: Str) {
  mark = if @marks_number { "!" } else { "" }
  @marks_number = false
  name = @name_at(@over % 2)
  @written.add("{@over}.{@bowled + 1}{mark} {name} {result} {@total}/{@wickets}\n")
}

fn Match.hit(edit self, is_no_ball: Bool) {
  runs = @rng.below(5)
  @runs.get_or_insert(@striker(), 0) += runs
  @total += runs + if is_no_ball { 1 } else { 0 }
  @write(if is_no_ball { "nb+{runs}" } else { "{runs}" })
  if runs % 2 == 1 { @ends.swap(0, 1) }
}

// The book can't show a return until it names the batter, so his partner stays until then.
fn Match.can_leave(self, end: Int) -> Bool { @to_come.size > 0 and @returned != @ends[1 - end] }

fn Match.retire(edit self, end: Int) {
  // `Rn` doesn't name him, so a return that ended that way would have no place for its mark.
  if end != @over % 2 and @returned == @ends[end] { return }
  @write(if end == @over % 2 { "R" } else { "Rn" })
  @retired.push(@ends[end])
  @ends[end] = @to_come.remove(0)
}

fn Match.dismiss(edit self, end: Int, result: Str) {
  @wickets += 1
  @write(result)
  name = @name_at(end)
  @written.add("out: {name}\n")
  if @retired.size > 0 and @rng.below(2) == 0 {
    @returned = @retired.remove(@rng.below(@retired.size))
  }

  @ends[end] = @returned else @to_come.remove(0)
}

// Plays up to and including the next legal ball.
fn Match.bowl(edit self) {
  end = @rng.below(2)
  if @can_leave(end) and @rng.below(15) == 0 { @retire(end) }
  if @can_leave(end) and @rng.below(15) == 0 {
    @dismiss(end, if end == @over % 2 { "W+dead" } else { "Wn+dead" })
  }

  while @rng.below(5) == 0 { @hit(is_no_ball: true) }
  if @can_leave(@over % 2) and @rng.below(10) == 0 {
    @dismiss(@over % 2, "W")
  } else {
    @hit(is_no_ball: false)
  }

  @bowled += 1
}

fn Match.play_over(edit self) {
  length = if @rng.below(2) == 0 { 6 } else { 1 + @rng.below(11) }
  while @bowled < length {
    if @bowled >= 6 { @marks_number = true }
    @bowl()
  }

  @marks_number = length < 6
  @over += 1
  @bowled = 0
}

test "a replay leaves a true book as it is, and its card has the true figures" (seed: u64) {
  var played = Match {
    rng: random.new(seed),
    ends: copy team[..2],
    to_come: copy team[2..],
    written: "batters: {team.join(", ")}\n",
  }

  for _ in 0..played.rng.below(12) { played.play_over() }
  for _ in 0..played.rng.below(5) + 1 { played.bowl() }

  replayed = replay.replay(books.parse(played.written))
  expect replayed.book.typed() == played.written

  scorecard = Card(replayed)
  for batting in scorecard.batters {
    expect batting.runs == (played.runs.get(batting.name) else 0)
  }

  expect report.describe_card(scorecard)
    .contains("Total: {played.total}/{played.wickets} in {played.over}.{played.bowled} overs")
}
