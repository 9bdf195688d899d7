// The steps by which the rules in harm.stet are proved. No rule's meaning depends on these.
part of harm

proof fn counts_by_sixes(lines: [Line], over: Int, from: Int, to: Int) {
  require 0 <= from <= to < lines.size, number_of(lines, from) == (over, 1)
  require no_end_is_moved(lines, over, from, to)

  spec balls = lines[from..to].count(is_one_of_the_six)
  spec count = laws.over_for(lines[..to], lines[to])
  claim count.next() == (over + balls / 6, balls % 6 + 1)
  claim if balls == 0 {
    count == laws.over_for(lines[..from], lines[from])
  } else {
    count.length == 6 and count.bowled > 0
  }

  claim count.has_ended() or count.length == 6

  if from == to { return }
  counts_by_sixes(lines, over, from, to - 1)
}

proof fn due_out_stays(order: BattingOrder, lines: [Line], from: Int, to: Int) {
  require 0 <= from <= to <= lines.size
  require every line in lines[from..to] { line.entry is not :delivery(_) }
  claim laws.due_out(order, lines[..to]) == laws.due_out(order, lines[..from])

  if from < to { due_out_stays(order, lines, from, to - 1) }
}

proof fn keeps_other_deliveries(lines: [Line], index: Int, count: Int) {
  require 0 <= index < lines.size, 0 <= count <= lines.size, laws.is_delivery(lines[index])
  claim laws.staying(lines, index, count).map(at => lines[at]).filter(laws.is_delivery)
    == if count <= index {
      lines[..count].filter(laws.is_delivery)
    } else {
      lines[..index].filter(laws.is_delivery) + lines[index + 1..count].filter(laws.is_delivery)
    }

  if count > 0 { keeps_other_deliveries(lines, index, count - 1) }
}

proof fn keeps_other_lines(lines: [Line], place: Place, index: Int, count: Int) {
  require removal.applies_to(place, lines, index), 0 <= count <= lines.size
  claim laws.staying(lines, index, count).map(at => lines[at]).filter(is_never_removed)
    == lines[..count].filter(is_never_removed)

  if count > 0 { keeps_other_lines(lines, place, index, count - 1) }
}

spec fn is_away(positions: Positions, batter: [u8]) -> Bool {
  batter != positions.striker
    and batter != positions.non_striker
    and every name in positions.waiting { name != batter }
}

proof fn leaves_when_out(order: BattingOrder, lines: [Line], at: Int) {
  require 0 <= at < lines.size, laws.takes_wicket(lines[at])
  require lines[..=at].count(laws.takes_wicket) < order.size - 1
  claim is_away(
    positions_before(order, lines, at + 1),
    laws.dismissed(order, lines[..at], lines[at], seen_out(lines[at + 1..])),
  )

  nobody_is_in_two_places(order, lines[..at], none)
  each_wicket_takes_one(order, lines[..at], none)
}

proof fn each_wicket_takes_one(order: BattingOrder, lines: [Line], seen: [u8]?) {
  claim positions_after(order, lines, seen).waiting.size
    == max(order.size - 2 - lines.count(laws.takes_wicket), 0)

  last = lines.last() else return
  each_wicket_takes_one(order, lines[..lines.size - 1], seen)
  each_wicket_takes_one(order, lines[..lines.size - 1], laws.seen_on(last))
}

proof fn stays_away(order: BattingOrder, lines: [Line], batter: [u8], from: Int, to: Int) {
  require 0 <= from <= to <= lines.size, is_away(positions_before(order, lines, from), batter)
  require every at in from..to {
    if lines[at].entry is :delivery(delivery) {
      (not delivery.batter.is_certain or delivery.batter.text != batter)
        and seen_out(lines[at + 1..]) != batter
    }
  }

  claim is_away(positions_before(order, lines, to), batter)

  if from < to { stays_away(order, lines, batter, from, to - 1) }
}

proof fn nobody_moves_between_deliveries(order: BattingOrder, lines: [Line], from: Int, to: Int) {
  require 0 <= from <= to <= lines.size
  require every line in lines[from..to] { line.entry is not :delivery(_) }
  claim positions_before(order, lines, to) == positions_before(order, lines, from)
  claim laws.over_after(lines[..to]) == laws.over_after(lines[..from])

  if from < to { nobody_moves_between_deliveries(order, lines, from, to - 1) }
}

spec fn are_apart(positions: Positions) -> Bool {
  Positions { striker, non_striker, waiting } = positions
  striker != non_striker and every at, name in waiting {
    name != striker and name != non_striker and every earlier in 0..at { waiting[earlier] != name }
  }
}

proof fn nobody_is_in_two_places(order: BattingOrder, lines: [Line], seen: [u8]?) {
  claim are_apart(positions_after(order, lines, seen))

  last = lines.last() else return
  nobody_is_in_two_places(order, lines[..lines.size - 1], seen)
  nobody_is_in_two_places(order, lines[..lines.size - 1], laws.seen_on(last))
}

proof fn only_team_is_seen_out(order: BattingOrder, below: [Line]) {
  require only_sees_team(order, below)
  claim if seen_out(below) is some(name) { order.has(name) }

  if below.size > 0 { only_team_is_seen_out(order, below[1..]) }
}

pub proof fn only_team_is_due_out(order: BattingOrder, lines: [Line]) {
  require only_sees_team(order, lines), lines.any(laws.takes_wicket)
  claim order.has(laws.due_out(order, lines))

  above = lines[..lines.size - 1]
  only_team_bats(order, above, none)
  if not laws.takes_wicket(lines[above.size]) { only_team_is_due_out(order, above) }
}

proof fn only_team_bats(order: BattingOrder, lines: [Line], seen: [u8]?) {
  require only_sees_team(order, lines), seen is not some(name) or order.has(name)
  claim {
    Positions { striker, non_striker, waiting } = positions_after(order, lines, seen)
    order.has(striker) and order.has(non_striker) and every name in waiting { order.has(name) }
  }

  last = lines.last() else return
  only_team_bats(order, lines[..lines.size - 1], seen)
  only_team_bats(order, lines[..lines.size - 1], laws.seen_on(last))
}

proof fn runs_add_up(order: BattingOrder, lines: [Line]) {
  require every line in lines {
    if line.entry is :delivery(delivery) { order.has(delivery.batter.text) }
  }

  claim order.sum(name => laws.runs_of(lines, name)) + lines.sum(laws.extras_on)
    == lines.sum(laws.runs_scored)

  last = lines.last() else return
  above = lines[..lines.size - 1]
  runs_add_up(order, above)

  prove order.sum(name => laws.credit(last, name)) + laws.extras_on(last) == laws.runs_scored(last)
}
