// A slow model that's written from the laws of cricket. It imports nothing, so it shares no code
// with the program or its claims. It keeps the batters at their ends of the pitch, and moves the
// bowling instead. revision.tests compares the program with it.

const team = ["A", "B", "C", "D", "E", "F"]

// `ran` is how often the batters passed each other. `leaves` is 0 for the striker and 1 for the
// other.
pub table Ball | typed: Str | bat: Int | extras: Int | ran: Int | counts: Bool | leaves: Int?
    | is_out: Bool {
  dot          | "."          | 0 | 0 | 0 | true  | none | false
  single       | "1"          | 1 | 0 | 1 | true  | none | false
  two          | "2"          | 2 | 0 | 2 | true  | none | false
  three        | "3"          | 3 | 0 | 3 | true  | none | false
  four         | "4"          | 4 | 0 | 0 | true  | none | false
  six          | "6"          | 6 | 0 | 0 | true  | none | false
  one_short    | "1+x"        | 1 | 0 | 2 | true  | none | false
  bye          | "b"          | 0 | 1 | 1 | true  | none | false
  leg_byes     | "2lb"        | 0 | 2 | 2 | true  | none | false
  helmet       | ".+5p"       | 0 | 5 | 0 | true  | none | false
  wide         | "wd"         | 0 | 1 | 0 | false | none | false
  two_wides    | "2wd"        | 0 | 2 | 1 | false | none | false
  no_ball      | "nb"         | 0 | 1 | 0 | false | none | false
  no_ball_run  | "nb+1"       | 1 | 1 | 1 | false | none | false
  no_ball_bye  | "nb+b"       | 0 | 2 | 1 | false | none | false
  bowled       | "W"          | 0 | 0 | 0 | true  | 0    | true
  stumped_wide | "wd+W"       | 0 | 1 | 0 | false | 0    | true
  run_out      | "1+Wn+x"     | 1 | 0 | 2 | true  | 1    | true
  retires      | "1+R"        | 1 | 0 | 1 | true  | 0    | false
  hit_and_hurt | ".+R"        | 0 | 0 | 0 | true  | 0    | false
  penalty      | "5p"         | 0 | 5 | 0 | false | none | false
  goes_off     | "R"          | 0 | 0 | 0 | false | 0    | false
  partner_off  | "Rn"         | 0 | 0 | 0 | false | 1    | false
  penalty_off  | "rn+5P"      | 0 | 5 | 0 | false | 1    | false
  timed_out    | "W+dead"     | 0 | 0 | 0 | false | 0    | true
  backing_up   | "DEAD+wn+5p" | 0 | 5 | 0 | false | 1    | true
}

pub type Player = Int where 0 <= it < 6

// What the scorer marked as certain in a cell. `agreed` is whatever the laws gave there before the
// correction, and `seen` is a figure of her own, in the numbering that the model uses for that
// cell.
pub type Mark = unmarked | agreed | seen(u16)

pub data Bowled {
  ball: Ball,
  number: Mark = :unmarked,
  batter: Mark = :unmarked,
  score: Mark = :unmarked,
}

pub type Counted = player(Player) | extras | total
pub type Event = bowled(Bowled) | out(Mark) | counted(Counted, Mark) | remark

pub table Layout | indent: Str | ending: Str {
  flush          | ""          | "\n"
  spaced         | "  "        | "\r\n"
  tabbed         | "\t"        | " \n"
}

pub data Row { event: Event, layout: Layout = :flush }

// What the laws give for a cell, and what the scorer is certain that it was.
pub data Figure { column: Text, scored: Text, seen: Text? }

fn Figure.new(column: Str, scored: Int, edit mark: Mark, spell: fn(Int) -> Text) -> Figure {
  if mark is :agreed { mark = :seen(u16(scored)) }
  seen: Text? = if mark is :seen(number) { spell(number) } else { none }
  Figure { column, scored: spell(scored), seen }
}

fn Figure.typed(self) -> Text {
  if @seen is some(seen) { seen + "!" } else { @scored }
}

// The model numbers a score as ten times its runs, plus its wickets.
fn spell_score(number: Int) -> Text { "{number / 10}/{number % 10}" }

// It numbers a ball as a hundred times its over, plus the legal balls before it in that over.
fn spell_ball(number: Int) -> Text { "{number / 100}.{number % 100 + 1}" }

// A delivery, with the batters at its ends after its trades. `seen` has the players who are named
// as certain on it or on its out line, each with that line's number.
pub data Logged {
  line: Int,
  ball: Ball,
  number: Text,
  ends: [Int; 2],
  seen: List<(Int, Int)>,
  how: Text = "out",
}

// `figures` has a list for each row, and `dismissed` a name for each row that has a wicket.
pub data Modeled {
  text: Text,
  line_numbers: List<Int>,
  figures: List<List<Figure>>,
  dismissed: Map<Int, Text>,
  totals: Text,
  overs: Text,
  log: List<Logged>,
}

// The player whom the scorer saw dismissed on the delivery above these rows.
fn seen_out(below: [Row]) -> Int? {
  for row in below {
    if row.event is :bowled(_) { break }
    if row.event is :out(:seen(n)) { return Int(n) % 6 }
  }

  none
}

fn trade(edit lineup: List<Int>, player: Int, end: Int) {
  match lineup.find(player) {
    none => lineup[end] = player
    some(at) if at < 2 => lineup.swap(at, end)
    some(at) => {
      // He moves up the order, a place at a time, until he's next in.
      for place in reverse 2..at { lineup.swap(place, place + 1) }
      lineup.swap(2, end)
    }
  }
}

// Returns none if there's a delivery after the side is all out, or an out line that doesn't fit.
// Each mark that's `agreed` becomes the figure that it agrees with. The rows in `gone` are left
// out.
pub fn score_book(edit rows: List<Row>, gone: [Int] = []) -> Modeled? {
  // The batters at the two ends, then those to come, in order.
  var lineup: List<Int> = [0, 1, 2, 3, 4, 5]
  var runs = [0; 6], extras = 0, wickets = 0

  // The legal balls in each over that has ended, in the one that hasn't, and still to come in it.
  var overs = List<Int>(), balls = 0, to_bowl = 6
  var text = "batters: {team.join(", ")}\n", figures = List<List<Figure>>()
  var dismissed = Map<Int, Text>(), log = List<Logged>(), line_numbers = List<Int>()
  var due_out: Int? = none  // Whom the laws dismissed on the last ball, until an out line is read.
  for index in 0..rows.size {
    line = index + 2 - gone.count(at => at < index)
    line_numbers.push(line)
    if gone.has(index) {
      figures.push([])
      continue
    }

    victim = seen_out(rows[index + 1..])
    edit row = rows[index]
    text.add(row.layout.indent)
    match edit row.event {
      :remark => figures.push([])
      :bowled(delivery) => {
        if wickets == 5 { return none }
        ball = delivery.ball
        number = Figure("ball", overs.size * 100 + balls, edit delivery.number, spell_ball)
        if number.seen == "{overs.size + 1}.1" and balls > 0 {
          overs.push(balls)
          (balls, to_bowl) = (0, 6)
        } else if overs.last() is some(last)
            and number.seen == "{overs.size - 1}.{last + 1}"
            and balls == 0 {
          (balls, to_bowl) = (last, 1)
          _ = overs.pop()
        }

        end = overs.size % 2
        var name = Figure("batter", lineup[end], edit delivery.batter, n => team[n % 6])
        if delivery.batter is :seen(n) { trade(edit lineup, Int(n) % 6, end) }

        due_out = none
        if ball.is_out and ball.leaves is some(which) {
          due_out = lineup[(end + which) % 2]
          if victim is some(player) { trade(edit lineup, player, (end + which) % 2) }
          dismissed[index] = team[lineup[(end + which) % 2]]
        }

        if name.seen is none { name.scored = team[lineup[end]] }
        if name.seen is some(seen) and seen != team[lineup[end]] { return none }

        log.push(Logged {
          line,
          ball,
          number: spell_ball(overs.size * 100 + balls),
          ends: [lineup[end], lineup[1 - end]],
          seen: if delivery.batter is :seen(n) { [(Int(n) % 6, line)] } else { [] },
        })

        runs[lineup[end]] += ball.bat
        extras += ball.extras
        if ball.leaves is some(which) {
          if ball.is_out { wickets += 1 } else { lineup.push(lineup[(end + which) % 2]) }
          if wickets < 5 { lineup[(end + which) % 2] = lineup.remove(2) }
        }

        for _ in 0..ball.ran { lineup.swap(0, 1) }
        if ball.counts { (balls, to_bowl) = (balls + 1, to_bowl - 1) }
        if to_bowl == 0 {
          overs.push(balls)
          (balls, to_bowl) = (0, 6)
        }

        total = (runs.sum() + extras) * 10 + wickets
        score = Figure("score", total, edit delivery.score, spell_score)
        text.add("{number.typed()}\t{name.typed()}\t{ball.typed}\t{score.typed()}\t")
        figures.push([number, name, score])
      }
      :out(mark) => {
        name = Figure("dismissed batter", try due_out.take(), edit mark, n => team[n % 6])
        text.add("out: {name.typed()}{if index % 3 == 0 { "" } else { ", b Jones {index}" }}\t")
        figures.push([name])

        edit wicket = log[log.size - 1]
        if index % 3 != 0 { wicket.how = "b Jones {index}" }
        if mark is :seen(n) { wicket.seen.push((Int(n) % 6, line)) }
      }
      :counted(counted, mark) => {
        total = (runs.sum() + extras) * 10 + wickets
        (label, figure) = match counted {
          :player(at) => (team[at], Figure("{team[at]}'s runs", runs[at], edit mark, n => "{n}"))
          :extras => ("extras", Figure("extras", extras, edit mark, n => "{n}"))
          :total => ("total", Figure("total", total, edit mark, spell_score))
        }

        text.add("= {label} {figure.typed()}\t")
        figures.push([figure])
      }
    }

    text.add("# remark {index}{row.layout.ending}")
  }

  var totals = ""
  for player, name in team { totals.add("{name} {runs[player]} + ") }
  totals.add("extras {extras} = {runs.sum() + extras}/{wickets}\n")
  bowled = if balls < 6 { "{overs.size}.{balls}" } else { "{overs.size + 1}.0" }
  Modeled { text, line_numbers, figures, dismissed, totals, overs: bowled, log }
}

// The report's lists of what was rewritten and of what's contradicted, with their headings.
pub fn report_lists(before: Modeled, after: Modeled) -> (Text, Text) {
  var rewrites = "", contradictions = ""
  for index, on_row in after.figures {
    line = after.line_numbers[index]
    var changes = List<Text>()
    for at, Figure { column, scored, seen } in on_row {
      was = before.figures[index][at].scored
      if seen is none and was != scored { changes.push("{column} {was} -> {scored}") }
      if seen is some(saw) and saw != scored {
        contradictions.add("  line {line}: you saw {column} {saw}, but the replay has {scored}\n")
      }
    }

    if changes.size > 0 { rewrites.add("  line {line}: {changes.join(", ")}\n") }
  }

  if rewrites != "" { rewrites = "Rewritten:\n" + rewrites }
  if contradictions != "" { contradictions = "Contradictions:\n" + contradictions }
  (rewrites, contradictions)
}

pub fn moved_wickets(before: Modeled, after: Modeled) -> Text {
  var moves = ""
  for index, was in before.dismissed {
    if after.dismissed.get(index) is some(now) and now != was {
      moves.add("  line {after.line_numbers[index]}: {was} -> {now}\n")
    }
  }

  if moves == "" { "" } else { "Wickets moved:\n" + moves }
}

fn Logged.leaver(self) -> Int? { @ends[try @ball.leaves] }

fn Logged.dismisses(self, player: Int) -> Bool { @ball.is_out and @leaver() == player }

fn batting(log: [Logged], player: Int) -> Text {
  last = log.last_where(each => each.ends.has(player)) else return "did not bat"
  faced = log.filter(each => each.ends[0] == player).map(each => each.ball)
  balls = faced.count(ball => ball.counts or ball.typed.contains("nb"))
  ending = if last.dismisses(player) {
    last.how
  } else if last.leaver() == player {
    "retired"
  } else {
    "not out"
  }

  "{faced.sum(ball => ball.bat)} off {balls} ({faced.count(ball => ball.bat == 4)}x4, "
    + "{faced.count(ball => ball.bat == 6)}x6), {ending}"
}

// The card, or the line at which it's refused and why.
pub fn card(log: [Logged], overs: Str) -> Text {
  var total = 0, falls = List<Text>()
  for at, delivery in log {
    for (player, line) in delivery.seen {
      if log[..at].first_where(each => each.dismisses(player)) is some(wicket) {
        return "{line}: {team[player]} was already out on line {wicket.line}"
      }
    }

    total += delivery.ball.bat + delivery.ball.extras
    if delivery.ball.is_out and delivery.leaver() is some(player) {
      falls.push("Wicket {falls.size + 1}: {team[player]}, at {total} on {delivery.number}\n")
    }
  }

  var text = ""
  for player, name in team { text.add("{name}: {batting(log, player)}\n") }
  balls = log.map(each => each.ball)
  byes = balls.count(ball => ball is :bye | :no_ball_bye)
  leg_byes = 2 * balls.count(ball => ball is :leg_byes)
  wides = balls.filter(ball => ball.typed.contains("wd")).sum(ball => ball.extras)
  no_balls = balls.count(ball => ball.typed.contains("nb"))
  penalties = 5 * balls.count(ball => ball is :helmet | :penalty | :penalty_off | :backing_up)
  text
    + "Extras: {balls.sum(ball => ball.extras)} "
    + "(b {byes}, lb {leg_byes}, wd {wides}, nb {no_balls}, p {penalties})\n"
    + "Total: {total}/{falls.size} in {overs} overs\n"
    + falls.join("")
}
