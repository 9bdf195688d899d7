// All that one run does to a book: the correction or removal, if there is one, and then the replay.
import ./book { Book, Line, Problem }
import ./cell { keeps_gap }
import ./correction { Corrected, Correction }
import ./laws { is_refused, outcome_on }
import ./out_lines
import ./places { Place }
import ./removal { Removed }
import ./replay { Replay, Wicket, is_preserved, keeps_certain }

// What the scorer asks for.
pub type Request = replay | correct(Correction) | remove(Place)

// What was done to the book before its replay.
pub type Change = corrected(Corrected) | removed(Removed)

pub data Revision { change: Change?, moved: List<MovedWicket>, replayed: Replay }

// A delivery that dismissed one batter before the change, and dismisses another after it. `index`
// is its place in the revised book.
pub data MovedWicket { index: Size, before: Text, after: Text }

pub fn Revision.new(original: Book, request: Request) -> Revision {
  claim if succeeds { result.replayed.book.order == original.order }
  claim if succeeds and original.is_well_formed() { result.replayed.book.is_well_formed() }

  // So the claims on those three functions hold of every revision.
  claim match request {
    :replay => if after_replay(original) returns revised {
      succeeds and identical(result, revised)
    } else {
      fails
    }
    :correct(given) => if after_correction(original, given) returns revised {
      succeeds and identical(result, revised)
    } else {
      fails
    }
    :remove(place) => if after_removal(original, place) returns revised {
      succeeds and identical(result, revised)
    } else {
      fails
    }
  }

  match request {
    :replay => after_replay(original)
    :correct(given) => after_correction(original, given)
    :remove(place) => after_removal(original, place)
  }
}

fn after_replay(original: Book) -> Revision {
  claim if succeeds { result.change is none and result.moved.is_empty() }
  claim if succeeds { is_replay_of(result.replayed, original.lines) }
  claim fails == is_refused(original.order, original.lines, original.lines.map(outcome_on))

  Revision { change: none, moved: [], replayed: replay.replay(original) }
}

fn after_correction(original: Book, given: Correction) -> Revision {
  // The result that's meant is corrected, and all else that's the scorer's own stays on its line.
  claim if succeeds {
    result.change is some(:corrected(corrected))
      and given.applies_to(original.lines, corrected.index)
      and result.replayed.follows_laws(original.lines)
      and every at, before in original.lines {
        after = result.replayed.book.lines[at]
        if at == corrected.index {
          is_corrected(before, after, given)
        } else {
          is_preserved(before, after)
        }
      }
  }

  claim if succeeds { result.lists_moves_from(original) }

  // If it applies, it's refused just when the replay of the corrected book would be.
  claim every at in 0..original.lines.size {
    if given.applies_to(original.lines, at) {
      outcomes = original.lines.map(outcome_on).with_item_at(at, given.outcome)
      fails == is_refused(original.order, original.lines, outcomes)
    }
  }

  earlier = wickets_of(original)
  var scorebook = original
  change = Change.corrected(given.apply(edit scorebook))
  proof only_results_differ(original.lines, scorebook.lines)
  replayed = replay.replay(scorebook)
  moved = moved_wickets(original.lines, earlier, replayed.wickets, change)
  Revision { change, moved, replayed }
}

fn after_removal(original: Book, place: Place) -> Revision {
  // The delivery that's meant is removed with its out line, and every other line stays in order.
  claim if succeeds {
    result.change is some(:removed(removed))
      and removed.describes(original.lines, place)
      and is_replay_of(result.replayed, laws.without(original.lines, removed.index))
  }

  claim if succeeds { result.lists_moves_from(original) }

  // If it applies, it's refused just when the replay of what's left would be.
  claim every at in 0..original.lines.size {
    if removal.applies_to(place, original.lines, at) {
      left = laws.without(original.lines, at)
      fails == is_refused(original.order, left, left.map(outcome_on))
    }
  }

  earlier = wickets_of(original)
  var scorebook = original
  change = Change.removed(removal.remove(edit scorebook, place))

  // A refusal leaves the file as it was, so it has to name the line that's there.
  replayed = replay.replay(scorebook) catch problem {
    line_number = problem.line_number.map(number => change.old_index(number - 1) + 1)
    fail Problem { ..problem, line_number }
  }

  moved = moved_wickets(original.lines, earlier, replayed.wickets, change)
  Revision { change, moved, replayed }
}

// Where the line at this index was before the change.
pub fn Change.old_index(self, index: Int) -> Int {
  if self is :removed(removed) { removed.kept[index] } else { index }
}

// Whether the lines are scored by the rules, and still have all that's the scorer's own in `typed`.
spec fn is_replay_of(replayed: Replay, typed: [Line]) -> Bool {
  replayed.follows_laws(typed)
    and every at, line in typed { is_preserved(line, replayed.book.lines[at]) }
}

// Whether it lists every wicket that it takes from the batter who had it, and none that stays.
spec fn Revision.lists_moves_from(self, original: Book) -> Bool {
  @change is some(change)
    and if replay.replay(original) returns before {
      are_moves(@moved, original.lines, before.wickets, @replayed.wickets, change)
    } else {
      are_moves(@moved, original.lines, [], @replayed.wickets, change)
    }
}

// A book that would be refused has no replay to go by, though a change may yet mend it.
fn wickets_of(scorebook: Book) -> List<Wicket> {
  replayed = replay.replay(scorebook) catch Problem(_) { return [] }
  replayed.wickets
}

// `typed` is the book before the change, and `before` has the wickets of its replay.
fn moved_wickets(
  typed: [Line],
  before: [Wicket],
  after: [Wicket],
  change: Change,
) -> List<MovedWicket> {
  claim if replay.is_in_order(before) { are_moves(result, typed, before, after, change) }

  var moved = List<MovedWicket>()
  for now in after {
    if who_was_out(typed, before, change.old_index(now.index)) is some(was) and was != now.batter {
      moved.push(MovedWicket { index: now.index, before: was, after: now.batter })
    }
  }

  moved
}

// Returns none if the delivery had no wicket, or if neither the file nor its replay says whose.
fn who_was_out(typed: [Line], replayed: [Wicket], index: Size) -> Text? {
  :delivery(delivery) = typed[index].entry else panic("a wicket falls on a delivery")
  wicket = try delivery.outcome.wicket()
  if out_lines.find(typed, index) is some((_, dismissal))
      and dismissal.batter.text != book.unknown {
    dismissal.batter.text
  } else if wicket.is_striker and delivery.batter.text != book.unknown {
    delivery.batter.text
  } else {
    replayed.first_where(each => each.index == index)?.batter
  }
}

// Whether it lists just the deliveries that dismiss someone in both, but a different batter.
spec fn are_moves(
  moved: [MovedWicket],
  typed: [Line],
  before: [Wicket],
  after: [Wicket],
  change: Change,
) -> Bool {
  every index: Size {
    was_at = if change is :removed(removed) { removed.kept.get(index) else -1 } else { index }

    every was: Text {
      every now: Text {
        moved.has(MovedWicket { index, before: was, after: now })
          == (was != now
            and had_wicket(typed, before, was_at, was)
            and dismisses(after, index, now))
      }
    }
  }
}

// The file's name comes first, and `replayed` only has a say where it gives none.
spec fn had_wicket(typed: [Line], replayed: [Wicket], index: Int, batter: [u8]) -> Bool {
  if not (0 <= index < typed.size and laws.takes_wicket(typed[index])) { return false }
  named = laws.named_out(typed[index], typed[index + 1..])
  named == batter or (named is none and dismisses(replayed, index, batter))
}

spec fn dismisses(wickets: [Wicket], index: Int, batter: [u8]) -> Bool {
  any wicket in wickets { wicket.index == index and wicket.batter == batter }
}

// Whether `after` has the correction's result in place of one that wasn't certain, and still has
// the layout, the comment and all that was certain in `before`.
spec fn is_corrected(before: Line, after: Line, correction: Correction) -> Bool {
  after.indent == before.indent
    and after.comment == before.comment
    and before.entry is :delivery(was)
    and after.entry is :delivery(now)
    and not was.result.is_certain
    and now.result.text == correction.result.text
    and now.result.is_certain == correction.result.is_certain
    and keeps_gap(was.result, now.result)
    and now.outcome == correction.outcome
    and keeps_certain(was.ball, now.ball)
    and keeps_certain(was.batter, now.batter)
    and keeps_certain(was.score, now.score)
}

// A correction can't change which delivery an out line belongs to, or any name.
proof fn only_results_differ(before: [Line], after: [Line]) {
  require before.size == after.size
  require every at, line in before {
    line == after[at]
      or (line.entry is :delivery(was)
        and after[at].entry is :delivery(now)
        and now.batter == was.batter)
  }

  claim laws.has_misfit(before, after.map(outcome_on))
    == laws.has_misfit(after, after.map(outcome_on))

  prove every at in 0..=before.size {
    laws.seen_out(before[at..]) == laws.seen_out(after[at..])
      and before[..at].find_last_where(laws.is_delivery_or_out_line)
        == after[..at].find_last_where(laws.is_delivery_or_out_line)
  } by {
    out_lines.same_seen_out(before, after, at)
  }
}
