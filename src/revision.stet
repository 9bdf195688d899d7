// All that one run does to a book: the correction or removal, if there is one, and then the replay.
import ./book { Book, Line, Problem }
import ./correction { Corrected, Correction, is_corrected }
import ./laws { is_refused, outcome_on }
import ./moves { MovedWicket, are_moves_from }
import ./places { Place }
import ./removal { Removed }
import ./replay { Replay, is_preserved }

// What the scorer asks for.
pub type Request = replay | correct(Correction) | remove(Place)

// What was done to the book before its replay.
pub type Change = corrected(Corrected) | removed(Removed)

pub data Revision { change: Change?, moved: List<MovedWicket>, replayed: Replay }

pub fn Revision.new(original: Book, request: Request) -> Revision {
  claim if succeeds { result.replayed.book.order == original.order }
  claim if succeeds and original.is_well_formed() { result.replayed.book.is_well_formed() }

  // The answer is that of the request's own function, so the claims there hold of it.
  claim match request {
    :replay => if after_replay(original) returns revised {
      succeeds and identical(result, revised)
    } else {
      fails
    }
    :correct(given) => if after_correction(original, given) returns revised {
      succeeds and identical(result, revised)
    } else {
      fails
    }
    :remove(place) => if after_removal(original, place) returns revised {
      succeeds and identical(result, revised)
    } else {
      fails
    }
  }

  match request {
    :replay => after_replay(original)
    :correct(given) => after_correction(original, given)
    :remove(place) => after_removal(original, place)
  }
}

fn after_replay(original: Book) -> Revision {
  claim if succeeds { result.change is none and result.moved.is_empty() }
  claim if succeeds { is_replay_of(result.replayed, original.lines) }
  claim fails == is_refused(original.order, original.lines, original.lines.map(outcome_on))

  Revision { change: none, moved: [], replayed: replay.replay(original) }
}

fn after_correction(original: Book, given: Correction) -> Revision {
  // The result that's meant is corrected, and all else that's the scorer's own stays on its line.
  claim if succeeds {
    result.change is some(:corrected(corrected))
      and given.applies_to(original.lines, corrected.index)
      and result.replayed.follows_laws(original.lines)
      and every at, before in original.lines {
        after = result.replayed.book.lines[at]
        if at == corrected.index {
          is_corrected(before, after, given)
        } else {
          is_preserved(before, after)
        }
      }
  }

  claim if succeeds {
    result.change is some(change)
      and are_moves_from(result.moved, original, result.replayed.wickets, change)
  }

  // If it applies, it's refused just when the replay of the corrected book would be.
  claim every at in 0..original.lines.size {
    if given.applies_to(original.lines, at) {
      outcomes = original.lines.map(outcome_on).with_item_at(at, given.outcome)
      fails == is_refused(original.order, original.lines, outcomes)
    }
  }

  earlier = moves.earlier_wickets(original)
  var scorebook = original
  change = Change.corrected(given.apply(edit scorebook))
  proof correction.only_results_differ(original.lines, scorebook.lines)
  replayed = replay.replay(scorebook)
  moved = moves.find(original.lines, earlier, replayed.wickets, change)
  Revision { change, moved, replayed }
}

fn after_removal(original: Book, place: Place) -> Revision {
  // The delivery that's meant is removed with its out line, and every other line stays in order.
  claim if succeeds {
    result.change is some(:removed(removed))
      and removed.describes(original.lines, place)
      and is_replay_of(result.replayed, laws.without(original.lines, removed.index))
  }

  claim if succeeds {
    result.change is some(change)
      and are_moves_from(result.moved, original, result.replayed.wickets, change)
  }

  // If it applies, it's refused just when the replay of what's left would be.
  claim every at in 0..original.lines.size {
    if removal.applies_to(place, original.lines, at) {
      left = laws.without(original.lines, at)
      fails == is_refused(original.order, left, left.map(outcome_on))
    }
  }

  earlier = moves.earlier_wickets(original)
  var scorebook = original
  change = Change.removed(removal.remove(edit scorebook, place))

  // A refusal leaves the file as it was, so it has to name the line that's there.
  replayed = replay.replay(scorebook) catch problem {
    line_number = problem.line_number.map(number => change.old_index(number - 1) + 1)
    fail Problem { ..problem, line_number }
  }

  moved = moves.find(original.lines, earlier, replayed.wickets, change)
  Revision { change, moved, replayed }
}

// Where the line at this index was before the change.
pub fn Change.old_index(self, index: Int) -> Int {
  if self is :removed(removed) { removed.kept[index] } else { index }
}

// Whether the lines are scored by the rules, and still have all that's the scorer's own in `typed`.
spec fn is_replay_of(replayed: Replay, typed: [Line]) -> Bool {
  replayed.follows_laws(typed)
    and every at, line in typed { is_preserved(line, replayed.book.lines[at]) }
}
