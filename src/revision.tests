// Compares whole books with a model that's written from the laws, and shares no code with the
// program. It keeps the batters at their ends of the pitch, and moves the bowling instead.
import random
import ./book as books
import ./report

const team = ["A", "B", "C", "D", "E", "F"]

// `ran` is how often the batters passed each other. `leaves` is 0 for the striker and 1 for the
// other.
table Ball | typed: Str | bat: Int | extras: Int | ran: Int | counts: Bool | leaves: Int?
    | is_out: Bool {
  dot          | "."      | 0 | 0 | 0 | true  | none | false
  single       | "1"      | 1 | 0 | 1 | true  | none | false
  two          | "2"      | 2 | 0 | 2 | true  | none | false
  three        | "3"      | 3 | 0 | 3 | true  | none | false
  four         | "4"      | 4 | 0 | 0 | true  | none | false
  one_short    | "1+x"    | 1 | 0 | 2 | true  | none | false
  bye          | "b"      | 0 | 1 | 1 | true  | none | false
  leg_byes     | "2lb"    | 0 | 2 | 2 | true  | none | false
  helmet       | "5p"     | 0 | 5 | 0 | true  | none | false
  wide         | "wd"     | 0 | 1 | 0 | false | none | false
  two_wides    | "2wd"    | 0 | 2 | 1 | false | none | false
  no_ball      | "nb"     | 0 | 1 | 0 | false | none | false
  no_ball_run  | "nb+1"   | 1 | 1 | 1 | false | none | false
  bowled       | "W"      | 0 | 0 | 0 | true  | 0    | true
  stumped_wide | "wd+W"   | 0 | 1 | 0 | false | 0    | true
  run_out      | "1+Wn+x" | 1 | 0 | 2 | true  | 1    | true
  retires      | "1+R"    | 1 | 0 | 1 | true  | 0    | false
}

type Player = Int where 0 <= it < 6

// A delivery, and what the scorer is certain of about it.
data Bowled { ball: Ball, seen_batter: Player?, seen_score: u8? }

data Modeled { text: Text, contradicted_lines: List<Int> }

// Returns none if there's a delivery after the side is all out.
fn model(deliveries: [Bowled]) -> Modeled? {
  // The batters at the two ends, then those to come, in order.
  var places: List<Int> = [0, 1, 2, 3, 4, 5]
  var runs = [0; 6], extras = 0, wickets = 0, balls = 0
  var text = "batters: {team.join(", ")}\n", contradicted_lines = List<Int>()
  for index, delivery in deliveries {
    if wickets == 5 { return none }
    ball = delivery.ball
    end = (balls / 6) % 2
    if delivery.seen_batter is some(seen) and seen != places[end] {
      contradicted_lines.push(index + 2)
      if places.find(seen) is some(place) { places.swap(place, end) } else { places[end] = seen }
    }

    batter = places[end]
    runs[batter] += ball.bat
    extras += ball.extras
    if ball.leaves is some(which) {
      if ball.is_out { wickets += 1 } else { places.push(places[(end + which) % 2]) }
      if wickets < 5 { places[(end + which) % 2] = places.remove(2) }
    }

    for _ in 0..ball.ran { places.swap(0, 1) }

    var score = "{runs.sum() + extras}/{wickets}"
    if delivery.seen_score is some(seen) {
      if score != "{seen}/0" { contradicted_lines.push(index + 2) }
      score = "{seen}/0!"
    }

    name = team[batter] + if delivery.seen_batter is none { "" } else { "!" }
    text.add("{balls / 6}.{balls % 6 + 1}\t{name}\t{ball.typed}\t{score}\t# remark {index}\n")
    if ball.counts { balls += 1 }
  }

  for player, name in team { text.add("= {name} {runs[player]}\n") }
  text.add("= extras {extras}\n= total {runs.sum() + extras}/{wickets}\n")
  Modeled { text, contradicted_lines }
}

fn check_correction(deliveries: [Bowled], index: Int, ball: Ball) {
  before = model(deliveries) else return
  var corrected = copy deliveries
  corrected[index].ball = ball

  original = books.parse(before.text)
  correction = Correction("line:{index + 2}", ball.typed)
  after = model(corrected) else {
    expect Revision(original, correction) fails books.Problem { .. }
    return
  }

  replayed = Revision(original, correction).replayed
  expect replayed.book.typed() == after.text

  var contradicted_lines = List<Int>()
  for at, on_line in replayed.differences {
    for difference in on_line {
      if difference.is_certain { contradicted_lines.push(at + 1) }
    }
  }

  expect contradicted_lines == after.contradicted_lines
  expect report.has_contradictions(replayed) == not contradicted_lines.is_empty()
}

test "a corrected book is the one that the model would have scored" (
  before: List<Bowled>,
  mistaken: Bowled,
  after: List<Bowled>,
  ball: Ball,
) {
  check_correction(before + [mistaken] + after, before.size, ball)
}

// Generated lists are short and full of observations, which would hide a wrong striker.
test "so is a long innings with few observations" (seed: u64, ball: Ball) {
  var rng = random.new(seed), deliveries = List<Bowled>()
  while deliveries.size < 60 and deliveries.count(each => each.ball.is_out) < 5 {
    var next = Ball.all[rng.below(Ball.all.size)]
    if next.is_out { next = Ball.all[rng.below(Ball.all.size)] }
    seen_batter: Player? = if rng.below(15) == 0 { rng.below(6) } else { none }
    deliveries.push(Bowled { ball: next, seen_batter, seen_score: none })
  }

  check_correction(deliveries, rng.below(deliveries.size), ball)
}
