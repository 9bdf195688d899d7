// The scorecard: the replay's figures for each batter, for each kind of extra and for each wicket.
import unicode
import ./book { Delivery, Line, Problem }
import ./cell { Cell }
import ./laws
import ./out_lines
import ./outcome { Outcome }
import ./overs { Over }
import ./replay { Replay, Wicket }

pub data Card {
  batters: List<Batting>,
  extras: Extras,
  total: Int,
  over: Over,
  wickets: List<Wicket>,
}

pub data Batting { name: Text, runs: Int, faced: Faced, status: Status }

pub data Faced { balls: Int = 0, fours: Int = 0, sixes: Int = 0 }

// `how` is empty if the book doesn't say.
pub type Status = did_not_bat | not_out | retired | out(how: Text)

pub data Extras {
  byes: Int = 0,
  leg_byes: Int = 0,
  wides: Int = 0,
  no_balls: Int = 0,
  penalties: Int = 0,
}

pub fn Card.new(replayed: Replay) -> Card {
  spec order = replayed.book.order
  spec scored = replayed.book.lines
  claim fails == is_seen_after_out(scored, replayed.wickets)
  claim if succeeds {
    result.total == scored.sum(laws.runs_scored)
      and result.over.count() == laws.over_after(scored)
      and result.wickets == replayed.wickets
      and are_extras_of(scored, result.extras)
  }

  claim if succeeds { result.batters.map(batting => batting.name) == order }
  claim if succeeds {
    every batting in result.batters {
      batting.runs == laws.runs_of(scored, batting.name)
        and is_faced_by(batting.name, scored, batting.faced)
        and (batting.status is :out(_)) == replayed.wickets.any(each => each.batter == batting.name)
        and (batting.status is not :did_not_bat or batting.runs == 0)
    }
  }

  innings = replayed.innings
  lines = replayed.book.lines
  check_nobody_returns(lines, replayed.wickets)
  faced = count_faced(lines)
  Card {
    batters: replayed.book.order.map(name => Batting {
      name,
      runs: innings.runs_of(name),
      faced: faced.get(name) else Faced {},
      status: status_of(replayed, name),
    }),
    extras: count_extras(lines),
    total: innings.total,
    over: innings.over,
    wickets: replayed.wickets,
  }
}

pub fn Extras.total(self) -> Int { @byes + @leg_byes + @wides + @no_balls + @penalties }

// The replay lets a batter who was seen come back from being out, but no card could show that.
fn check_nobody_returns(lines: [Line], wickets: [Wicket]) {
  claim fails == is_seen_after_out(lines, wickets)

  for index, line in lines {
    invariant every at in 0..index { not sees_one_who_is_out(lines, wickets, at) }

    :delivery(delivery) = line.entry else continue
    proof out_lines.seen_out_is_on_the_next(lines[index + 1..])
    check_not_out(delivery.batter, index + 1, wickets, index)
    if out_lines.find(lines, index) is some((at, dismissal)) {
      check_not_out(dismissal.batter, at + 1, wickets, index)
    }
  }
}

// Refuses a certain name of a batter who was out before the delivery at `index`.
fn check_not_out(name: Cell, line_number: Int, wickets: [Wicket], index: Size) {
  if name.is_certain
      and wickets.first_where(each => each.batter == name.text and each.index < index)
        is some(wicket) {
    fail Problem { line_number, message: "{name.text} was already out on line {wicket.index + 1}" }
  }
}

fn status_of(replayed: Replay, name: Str) -> Status {
  if replayed.wickets.first_where(wicket => wicket.batter == name) is some(wicket) {
    :out(how_out(replayed.book.lines, wicket.index))
  } else if not replayed.innings.has_batted(name) {
    :did_not_bat
  } else if replayed.innings.retired.has(name) {
    :retired
  } else {
    :not_out
  }
}

fn how_out(lines: [Line], index: Size) -> Text {
  (_, dismissal) = out_lines.find(lines, index) else return ""
  unicode.trim(dismissal.how.trim_prefix(","))
}

// In a book that's been replayed, each delivery names the batter who faced it.
fn count_faced(lines: [Line]) -> Map<Text, Faced> {
  claim every name: Text { is_faced_by(name, lines, result.get(name) else Faced {}) }

  var by_batter = Map<Text, Faced>()
  for index, line in lines {
    invariant every name: Text {
      is_faced_by(name, lines[..index], by_batter.get(name) else Faced {})
    }

    :delivery(delivery) = line.entry else continue
    edit faced = by_batter.get_or_insert(delivery.batter.text, Faced {})
    if delivery.outcome.call is :legal | :no_ball { faced.balls += 1 }
    if delivery.outcome.off_bat == 4 { faced.fours += 1 }
    if delivery.outcome.off_bat == 6 { faced.sixes += 1 }
  }

  by_batter
}

fn count_extras(lines: [Line]) -> Extras {
  claim are_extras_of(lines, result)

  var extras = Extras {}
  for line in lines {
    if line.entry is :delivery(delivery) { extras.add(delivery.outcome) }
  }

  extras
}

fn Extras.add(edit self, outcome: Outcome) {
  if outcome.call == :wide {
    @wides += 1 + outcome.byes
  } else if outcome.are_leg_byes {
    @leg_byes += outcome.byes
  } else {
    @byes += outcome.byes
  }

  if outcome.call == :no_ball { @no_balls += 1 }
  @penalties += outcome.penalty
}

// Whether a certain name on a delivery, or on its out line, is of a batter who was out before it.
pub spec fn is_seen_after_out(lines: [Line], wickets: [Wicket]) -> Bool {
  any at in 0..lines.size { sees_one_who_is_out(lines, wickets, at) }
}

pub spec fn sees_one_who_is_out(lines: [Line], wickets: [Wicket], at: Int) -> Bool {
  0 <= at < lines.size
    and lines[at].entry is :delivery(Delivery { batter, .. })
    and any wicket in wickets {
      wicket.index < at
        and ((batter.is_certain and batter.text == wicket.batter)
          or laws.seen_out(lines[at + 1..]) == wicket.batter)
    }
}

spec fn is_faced_by(name: [u8], lines: [Line], faced: Faced) -> Bool {
  faced.balls == lines.count(line => laws.is_ball_faced(line, name))
    and faced.fours == lines.count(line => laws.credit(line, name) == 4)
    and faced.sixes == lines.count(line => laws.credit(line, name) == 6)
}

spec fn are_extras_of(lines: [Line], extras: Extras) -> Bool {
  Extras { byes, leg_byes, wides, no_balls, penalties } = extras
  byes + leg_byes + wides + no_balls + penalties == lines.sum(laws.extras_on)
}
