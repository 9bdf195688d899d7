// The scorecard: the replay's figures for each batter, for each kind of extra and for each wicket.
import unicode
import ./book { Line, Problem }
import ./out_lines
import ./outcome { Outcome }
import ./replay { Replay, Wicket }

pub data Card {
  batters: List<Batting>,
  extras: Extras,
  total: Int,
  legal_balls: Size,
  wickets: List<Wicket>,
}

pub data Batting { name: Text, runs: Int, faced: Faced, status: Status }

pub data Faced { balls: Int = 0, fours: Int = 0, sixes: Int = 0 }

// `how` is empty if the book doesn't say.
pub type Status = did_not_bat | not_out | retired | out(how: Text)

pub data Extras {
  byes: Int = 0,
  leg_byes: Int = 0,
  wides: Int = 0,
  no_balls: Int = 0,
  penalties: Int = 0,
}

pub fn Card.new(replayed: Replay) -> Card {
  innings = replayed.innings
  lines = replayed.book.lines
  check_nobody_returns(lines, replayed.wickets)
  faced = count_faced(lines)
  Card {
    batters: replayed.book.order.map(name => Batting {
      name,
      runs: innings.runs_of(name),
      faced: faced.get(name) else Faced {},
      status: status_of(replayed, name),
    }),
    extras: count_extras(lines),
    total: innings.total,
    legal_balls: innings.legal_balls,
    wickets: replayed.wickets,
  }
}

pub fn Extras.total(self) -> Int { @byes + @leg_byes + @wides + @no_balls + @penalties }

// The replay lets a batter who was seen come back from being out, but no card could show that.
fn check_nobody_returns(lines: [Line], wickets: [Wicket]) {
  var delivery_index = 0  // An out line is about this delivery, so its wicket isn't an earlier one.
  for index, line in lines {
    named = match line.entry {
      :delivery(delivery) => {
        delivery_index = index
        delivery.batter
      }
      :dismissal(dismissal) => dismissal.batter
      :verbatim(_) | :tally(_) => continue
    }

    if not named.is_certain { continue }
    if wickets.first_where(wicket => wicket.batter == named.text and wicket.index < delivery_index)
        is some(wicket) {
      fail Problem {
        line_number: index + 1,
        message: "{named.text} was already out on line {wicket.index + 1}",
      }
    }
  }
}

fn status_of(replayed: Replay, name: Str) -> Status {
  if replayed.wickets.first_where(wicket => wicket.batter == name) is some(wicket) {
    :out(how_out(replayed.book.lines, wicket.index))
  } else if not replayed.innings.has_batted(name) {
    :did_not_bat
  } else if replayed.innings.retired.has(name) {
    :retired
  } else {
    :not_out
  }
}

fn how_out(lines: [Line], index: Size) -> Text {
  (_, dismissal) = out_lines.find(lines, index) else return ""
  unicode.trim(dismissal.how.trim_prefix(","))
}

// In a book that's been replayed, each delivery names the batter who faced it.
fn count_faced(lines: [Line]) -> Map<Text, Faced> {
  var by_batter = Map<Text, Faced>()
  for line in lines {
    :delivery(delivery) = line.entry else continue
    edit faced = by_batter.get_or_insert(delivery.batter.text, Faced {})
    if delivery.outcome.call is :legal | :no_ball { faced.balls += 1 }
    if delivery.outcome.off_bat == 4 { faced.fours += 1 }
    if delivery.outcome.off_bat == 6 { faced.sixes += 1 }
  }

  by_batter
}

fn count_extras(lines: [Line]) -> Extras {
  var extras = Extras {}
  for line in lines {
    if line.entry is :delivery(delivery) { extras.add(delivery.outcome) }
  }

  extras
}

fn Extras.add(edit self, outcome: Outcome) {
  if outcome.call == :wide {
    @wides += 1 + outcome.byes
  } else if outcome.are_leg_byes {
    @leg_byes += outcome.byes
  } else {
    @byes += outcome.byes
  }

  if outcome.call == :no_ball { @no_balls += 1 }
  @penalties += outcome.penalty
}
