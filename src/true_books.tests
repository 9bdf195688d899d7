// Plays a match, and writes it down as a careful scorer would, with a ! only where README.md asks
// for one. This knows what happened, and not how the replay reads a mark, so it would catch a rule
// that the code, the laws and the model all have wrong.
import random
import ./book as books
import ./card { Card }
import ./replay
import ./report

const team: List<Text> = ["Asha", "Ben", "Cal", "Dev", "Eve", "Fay", "Gus", "Hal"]

// The batters stay at their `ends`, and the bowling moves. `bowled` counts this over's legal balls.
data Match {
  rng: random.Rng,
  ends: List<Text>,
  to_come: List<Text>,
  runs: Map<Text, Int> = Map(),
  total: Int = 0,
  wickets: Int = 0,
  over: Int = 0,
  bowled: Int = 0,
  marks_number: Bool = false,
  written: Text,
}

fn Match.striker(self) -> Text { @ends[@over % 2] }

fn Match.write(edit self, result: Str) {
  mark = if @marks_number { "!" } else { "" }
  @marks_number = false
  @written.add("{@over}.{@bowled + 1}{mark} {@striker()} {result} {@total}/{@wickets}\n")
}

fn Match.hit(edit self, is_no_ball: Bool) {
  runs = @rng.below(5)
  @runs.get_or_insert(@striker(), 0) += runs
  @total += runs + if is_no_ball { 1 } else { 0 }
  @write(if is_no_ball { "nb+{runs}" } else { "{runs}" })
  if runs % 2 == 1 { @ends.swap(0, 1) }
}

fn Match.dismiss(edit self, end: Int, result: Str) {
  @wickets += 1
  @write(result)
  @written.add("out: {@ends[end]}\n")
  @ends[end] = @to_come.remove(0)
}

// Plays up to and including the next legal ball.
fn Match.bowl(edit self) {
  if @to_come.size > 0 and @rng.below(15) == 0 {
    end = @rng.below(2)
    @dismiss(end, if end == @over % 2 { "W+dead" } else { "Wn+dead" })
  }

  while @rng.below(5) == 0 { @hit(is_no_ball: true) }
  if @to_come.size > 0 and @rng.below(10) == 0 {
    @dismiss(@over % 2, "W")
  } else {
    @hit(is_no_ball: false)
  }

  @bowled += 1
}

fn Match.play_over(edit self) {
  length = if @rng.below(2) == 0 { 6 } else { 1 + @rng.below(11) }
  while @bowled < length {
    if @bowled >= 6 { @marks_number = true }
    @bowl()
  }

  @marks_number = length < 6
  @over += 1
  @bowled = 0
}

test "a replay leaves a true book as it is, and its card has the true figures" (seed: u64) {
  var played = Match {
    rng: random.new(seed),
    ends: copy team[..2],
    to_come: copy team[2..],
    written: "batters: {team.join(", ")}\n",
  }

  for _ in 0..played.rng.below(12) { played.play_over() }
  for _ in 0..played.rng.below(5) + 1 { played.bowl() }

  replayed = replay.replay(books.parse(played.written))
  expect replayed.book.typed() == played.written

  scorecard = Card(replayed)
  for batting in scorecard.batters {
    expect batting.runs == (played.runs.get(batting.name) else 0)
  }

  expect report.describe_card(scorecard)
    .contains("Total: {played.total}/{played.wickets} in {played.over}.{played.bowled} overs")
}
