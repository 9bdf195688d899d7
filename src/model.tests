// A slow model that's written from the laws of cricket. It imports nothing, so it shares no code
// with the program or its claims. It keeps the batters at their ends of the pitch, and moves the
// bowling instead. revision.tests compares the program with it.

const team = ["A", "B", "C", "D", "E", "F"]

// `ran` is how often the batters passed each other. `leaves` is 0 for the striker and 1 for the
// other.
pub table Ball | typed: Str | bat: Int | extras: Int | ran: Int | counts: Bool | leaves: Int?
    | is_out: Bool {
  dot          | "."          | 0 | 0 | 0 | true  | none | false
  single       | "1"          | 1 | 0 | 1 | true  | none | false
  two          | "2"          | 2 | 0 | 2 | true  | none | false
  three        | "3"          | 3 | 0 | 3 | true  | none | false
  four         | "4"          | 4 | 0 | 0 | true  | none | false
  six          | "6"          | 6 | 0 | 0 | true  | none | false
  one_short    | "1+x"        | 1 | 0 | 2 | true  | none | false
  bye          | "b"          | 0 | 1 | 1 | true  | none | false
  leg_byes     | "2lb"        | 0 | 2 | 2 | true  | none | false
  helmet       | ".+5p"       | 0 | 5 | 0 | true  | none | false
  wide         | "wd"         | 0 | 1 | 0 | false | none | false
  two_wides    | "2wd"        | 0 | 2 | 1 | false | none | false
  no_ball      | "nb"         | 0 | 1 | 0 | false | none | false
  no_ball_run  | "nb+1"       | 1 | 1 | 1 | false | none | false
  no_ball_bye  | "nb+b"       | 0 | 2 | 1 | false | none | false
  bowled       | "W"          | 0 | 0 | 0 | true  | 0    | true
  stumped_wide | "wd+W"       | 0 | 1 | 0 | false | 0    | true
  run_out      | "1+Wn+x"     | 1 | 0 | 2 | true  | 1    | true
  retires      | "1+R"        | 1 | 0 | 1 | true  | 0    | false
  hit_and_hurt | ".+R"        | 0 | 0 | 0 | true  | 0    | false
  penalty      | "5p"         | 0 | 5 | 0 | false | none | false
  goes_off     | "R"          | 0 | 0 | 0 | false | 0    | false
  partner_off  | "Rn"         | 0 | 0 | 0 | false | 1    | false
  penalty_off  | "rn+5P"      | 0 | 5 | 0 | false | 1    | false
  timed_out    | "W+dead"     | 0 | 0 | 0 | false | 0    | true
  backing_up   | "DEAD+wn+5p" | 0 | 5 | 0 | false | 1    | true
}

pub type Player = Int where 0 <= it < 6

// What the scorer marked as certain in a cell. `agreed` is whatever the laws gave there before the
// correction, and `seen` is a figure of her own, in the numbering that the model uses for that
// cell.
pub type Mark = unmarked | agreed | seen(u16)

pub data Bowled {
  ball: Ball,
  number: Mark = :unmarked,
  batter: Mark = :unmarked,
  score: Mark = :unmarked,
}

pub type Counted = player(Player) | extras | total
pub type Event = bowled(Bowled) | out(Mark) | counted(Counted, Mark) | remark

pub table Layout | indent: Str | ending: Str {
  flush          | ""          | "\n"
  spaced         | "  "        | "\r\n"
  tabbed         | "\t"        | " \n"
}

pub data Row { event: Event, layout: Layout = :flush }

// What the laws give for a cell, and what the scorer is certain that it was.
pub data Figure { column: Text, scored: Text, seen: Text? }

fn Figure.new(column: Str, scored: Int, edit mark: Mark, spell: fn(Int) -> Text) -> Figure {
  if mark is :agreed { mark = :seen(u16(scored)) }
  seen: Text? = if mark is :seen(number) { spell(number) } else { none }
  Figure { column, scored: spell(scored), seen }
}

fn Figure.typed(self) -> Text {
  if @seen is some(seen) { seen + "!" } else { @scored }
}

// The model numbers a score as ten times its runs, plus its wickets.
fn spell_score(number: Int) -> Text { "{number / 10}/{number % 10}" }

// It numbers a ball as a hundred times its over, plus the legal balls before it in that over.
fn spell_ball(number: Int) -> Text { "{number / 100}.{number % 100 + 1}" }

fn spell_player(number: Int) -> Text { team[number % 6] }

// A delivery, with the batters at its ends after its trades. `seen` has the players who are named
// as certain on it or on its out line, each with that line's number.
pub data Logged {
  line: Int,
  ball: Ball,
  number: Text,
  ends: [Int; 2],
  seen: List<(Int, Int)>,
  how: Text = "out",
}

// `figures` has a list for each row, and `dismissed` a name for each row that has a wicket.
pub data Modeled {
  text: Text,
  line_numbers: List<Int>,
  figures: List<List<Figure>>,
  dismissed: Map<Int, Text>,
  totals: Text,
  overs: Text,
  log: List<Logged>,
}

// The player whom the scorer saw dismissed on the delivery above these rows.
fn seen_out(below: [Row]) -> Int? {
  for row in below {
    if row.event is :bowled(_) { break }
    if row.event is :out(:seen(n)) { return Int(n) % 6 }
  }

  none
}

// The innings so far.
data Play {
  lineup: List<Int> = [0, 1, 2, 3, 4, 5],  // The batters at the two ends, then those to come.
  runs: [Int; 6] = [0; 6],
  extras: Int = 0,
  wickets: Int = 0,
  overs: List<Int> = [],  // The legal balls in each over that has ended.
  balls: Int = 0,         // Those in the one that hasn't.
  to_bowl: Int = 6,       // Those that are still to come in it.
  due_out: Int? = none,   // Whom the laws dismissed on the last ball, until an out line is read.
  log: List<Logged> = [],
}

fn Play.number(self) -> Int { @overs.size * 100 + @balls }

fn Play.score(self) -> Int { (@runs.sum() + @extras) * 10 + @wickets }

// Where a batter is in the lineup. `which` is 0 for the striker and 1 for the other.
fn Play.end_of(self, which: Int) -> Int { (@overs.size + which) % 2 }

fn Play.batter(self, which: Int) -> Int { @lineup[@end_of(which)] }

fn Play.end_over(edit self) {
  @overs.push(@balls)
  (@balls, @to_bowl) = (0, 6)
}

fn Play.see_number(edit self, seen: Str) {
  if seen == "{@overs.size + 1}.1" and @balls > 0 {
    @end_over()
  } else if @overs.last() is some(last) and seen == "{@overs.size - 1}.{last + 1}" and @balls == 0 {
    (@balls, @to_bowl) = (last, 1)
    _ = @overs.pop()
  }
}

fn Play.trade(edit self, player: Int, which: Int) {
  end = @end_of(which)
  match @lineup.find(player) {
    none => @lineup[end] = player
    some(at) if at < 2 => @lineup.swap(at, end)
    some(at) => {
      // He moves up the order, a place at a time, until he's next in.
      for place in reverse 2..at { @lineup.swap(place, place + 1) }
      @lineup.swap(2, end)
    }
  }
}

// Makes a delivery's trades, and returns its batter. `victim` is whoever was seen dismissed on it.
// Returns none if the two who were seen can't fit.
fn Play.see_batters(edit self, edit delivery: Bowled, victim: Int?) -> Figure? {
  var name = Figure("batter", @batter(0), edit delivery.batter, spell_player)
  if delivery.batter is :seen(n) { @trade(Int(n) % 6, 0) }

  @due_out = none
  if delivery.ball.is_out and delivery.ball.leaves is some(which) {
    @due_out = @batter(which)
    if victim is some(player) { @trade(player, which) }
  }

  if name.seen is none { name.scored = team[@batter(0)] }
  if name.seen is some(seen) and seen != team[@batter(0)] { return none }
  name
}

fn Play.bowl(edit self, ball: Ball) {
  @runs[@batter(0)] += ball.bat
  @extras += ball.extras
  if ball.leaves is some(which) {
    end = @end_of(which)
    if ball.is_out { @wickets += 1 } else { @lineup.push(@lineup[end]) }
    if @wickets < 5 { @lineup[end] = @lineup.remove(2) }
  }

  for _ in 0..ball.ran { @lineup.swap(0, 1) }
  if ball.counts { (@balls, @to_bowl) = (@balls + 1, @to_bowl - 1) }
  if @to_bowl == 0 { @end_over() }
}

// A row's text, without its layout or its comment, and the figures in it.
data Written { text: Text = "", figures: List<Figure> = [] }

fn Play.write_delivery(edit self, edit delivery: Bowled, victim: Int?, line: Int) -> Written? {
  if @wickets == 5 { return none }
  number = Figure("ball", @number(), edit delivery.number, spell_ball)
  if number.seen is some(seen) { @see_number(seen) }
  name = try @see_batters(edit delivery, victim)
  @log.push(Logged {
    line,
    ball: delivery.ball,
    number: spell_ball(@number()),
    ends: [@batter(0), @batter(1)],
    seen: if delivery.batter is :seen(n) { [(Int(n) % 6, line)] } else { [] },
  })

  @bowl(delivery.ball)
  score = Figure("score", @score(), edit delivery.score, spell_score)
  Written {
    text: "{number.typed()}\t{name.typed()}\t{delivery.ball.typed}\t{score.typed()}\t",
    figures: [number, name, score],
  }
}

fn Play.write_out_line(edit self, edit mark: Mark, how: Text?, line: Int) -> Written? {
  name = Figure("dismissed batter", try @due_out.take(), edit mark, spell_player)
  edit wicket = @log[@log.size - 1]
  if how is some(given) { wicket.how = given }
  if mark is :seen(n) { wicket.seen.push((Int(n) % 6, line)) }

  ending = how.map(given => ", {given}") else ""
  Written { text: "out: {name.typed()}{ending}\t", figures: [name] }
}

fn Play.write_total(self, counted: Counted, edit mark: Mark) -> Written {
  (label, figure) = match counted {
    :player(at) => (team[at], Figure("{team[at]}'s runs", @runs[at], edit mark, n => "{n}"))
    :extras => ("extras", Figure("extras", @extras, edit mark, n => "{n}"))
    :total => ("total", Figure("total", @score(), edit mark, spell_score))
  }

  Written { text: "= {label} {figure.typed()}\t", figures: [figure] }
}

fn Play.write_row(edit self, edit rows: List<Row>, index: Int, line: Int) -> Written? {
  victim = seen_out(rows[index + 1..])
  match edit rows[index].event {
    :remark => Written {}
    :bowled(delivery) => @write_delivery(edit delivery, victim, line)
    :out(mark) =>
      @write_out_line(edit mark, if index % 3 == 0 { none } else { "b Jones {index}" }, line)
    :counted(counted, mark) => @write_total(counted, edit mark)
  }
}

// The report's last line.
fn Play.totals(self) -> Text {
  var totals = ""
  for player, name in team { totals.add("{name} {@runs[player]} + ") }
  totals + "extras {@extras} = {@runs.sum() + @extras}/{@wickets}\n"
}

fn Play.overs_bowled(self) -> Text {
  if @balls < 6 { "{@overs.size}.{@balls}" } else { "{@overs.size + 1}.0" }
}

// Returns none if there's a delivery after the side is all out, or an out line that doesn't fit.
// Each mark that's `agreed` becomes the figure that it agrees with. The rows in `gone` are left
// out.
pub fn score_book(edit rows: List<Row>, gone: [Int] = []) -> Modeled? {
  var play = Play {}, text = "batters: {team.join(", ")}\n"
  var line_numbers = List<Int>(), figures = List<List<Figure>>(), dismissed = Map<Int, Text>()
  for index in 0..rows.size {
    line = index + 2 - gone.count(at => at < index)
    line_numbers.push(line)
    if gone.has(index) {
      figures.push([])
      continue
    }

    written = try play.write_row(edit rows, index, line)
    Row { event, layout } = rows[index]
    text.add("{layout.indent}{written.text}# remark {index}{layout.ending}")
    figures.push(written.figures)
    if event is :bowled(_) and play.log.last()?.dismissed() is some(player) {
      dismissed[index] = team[player]
    }
  }

  Modeled {
    text,
    line_numbers,
    figures,
    dismissed,
    totals: play.totals(),
    overs: play.overs_bowled(),
    log: play.log,
  }
}

// The report's lists of what was rewritten and of what's contradicted, with their headings.
pub fn report_lists(before: Modeled, after: Modeled) -> (Text, Text) {
  var rewrites = "", contradictions = ""
  for index, on_row in after.figures {
    line = after.line_numbers[index]
    var changes = List<Text>()
    for at, Figure { column, scored, seen } in on_row {
      was = before.figures[index][at].scored
      if seen is none and was != scored { changes.push("{column} {was} -> {scored}") }
      if seen is some(saw) and saw != scored {
        contradictions.add("  line {line}: you saw {column} {saw}, but the replay has {scored}\n")
      }
    }

    if changes.size > 0 { rewrites.add("  line {line}: {changes.join(", ")}\n") }
  }

  if rewrites != "" { rewrites = "Rewritten:\n" + rewrites }
  if contradictions != "" { contradictions = "Contradictions:\n" + contradictions }
  (rewrites, contradictions)
}

pub fn moved_wickets(before: Modeled, after: Modeled) -> Text {
  var moves = ""
  for index, was in before.dismissed {
    if after.dismissed.get(index) is some(now) and now != was {
      moves.add("  line {after.line_numbers[index]}: {was} -> {now}\n")
    }
  }

  if moves == "" { "" } else { "Wickets moved:\n" + moves }
}

fn Logged.leaver(self) -> Int? { @ends[try @ball.leaves] }

fn Logged.dismissed(self) -> Int? {
  if @ball.is_out { @leaver() } else { none }
}

fn batting(log: [Logged], player: Int) -> Text {
  last = log.last_where(each => each.ends.has(player)) else return "did not bat"
  faced = log.filter(each => each.ends[0] == player).map(each => each.ball)
  balls = faced.count(ball => ball.counts or ball.typed.contains("nb"))
  ending = if last.dismissed() == player {
    last.how
  } else if last.leaver() == player {
    "retired"
  } else {
    "not out"
  }

  "{faced.sum(ball => ball.bat)} off {balls} ({faced.count(ball => ball.bat == 4)}x4, "
    + "{faced.count(ball => ball.bat == 6)}x6), {ending}"
}

// The card, or the line at which it's refused and why.
pub fn card(log: [Logged], overs: Str) -> Text {
  var total = 0, falls = List<Text>()
  for at, delivery in log {
    for (player, line) in delivery.seen {
      if log[..at].first_where(each => each.dismissed() == player) is some(wicket) {
        return "{line}: {team[player]} was already out on line {wicket.line}"
      }
    }

    total += delivery.ball.bat + delivery.ball.extras
    if delivery.dismissed() is some(player) {
      falls.push("Wicket {falls.size + 1}: {team[player]}, at {total} on {delivery.number}\n")
    }
  }

  var text = ""
  for player, name in team { text.add("{name}: {batting(log, player)}\n") }
  balls = log.map(each => each.ball)
  byes = balls.count(ball => ball is :bye | :no_ball_bye)
  leg_byes = 2 * balls.count(ball => ball is :leg_byes)
  wides = balls.filter(ball => ball.typed.contains("wd")).sum(ball => ball.extras)
  no_balls = balls.count(ball => ball.typed.contains("nb"))
  penalties = 5 * balls.count(ball => ball is :helmet | :penalty | :penalty_off | :backing_up)
  text
    + "Extras: {balls.sum(ball => ball.extras)} "
    + "(b {byes}, lb {leg_byes}, wd {wides}, nb {no_balls}, p {penalties})\n"
    + "Total: {total}/{falls.size} in {overs} overs\n"
    + falls.join("")
}
