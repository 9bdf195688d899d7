// Finds the wickets that a correction or a removal gives to a different batter.
import ./book { Book, Line, Problem }
import ./laws
import ./out_lines
import ./replay { Wicket }
import ./revision { Change }

// A delivery that dismissed one batter before the change, and dismisses another after it. `index`
// is its place in the revised book.
pub data MovedWicket { index: Size, before: Text, after: Text }

// The wickets of the book before the change. One that would be refused has no replay to go by,
// though the change may yet mend it.
pub fn earlier_wickets(original: Book) -> List<Wicket> {
  replayed = replay.replay(original) catch Problem(_) { return [] }
  replayed.wickets
}

// `typed` is the book before the change, and `earlier` has the wickets of its replay. `revised` has
// those of the replay after the change.
pub fn find(
  typed: [Line],
  earlier: [Wicket],
  revised: [Wicket],
  change: Change,
) -> List<MovedWicket> {
  claim if replay.is_in_order(earlier) { are_moves(result, typed, earlier, revised, change) }

  var moved = List<MovedWicket>()
  for now in revised {
    if who_was_out(typed, earlier, change.old_index(now.index)) is some(was) and was != now.batter {
      moved.push(MovedWicket { index: now.index, before: was, after: now.batter })
    }
  }

  moved
}

// Returns none if the delivery had no wicket, or if neither the file nor its replay says whose.
fn who_was_out(typed: [Line], earlier: [Wicket], index: Size) -> Text? {
  :delivery(delivery) = typed[index].entry else panic("a wicket falls on a delivery")
  wicket = try delivery.outcome.wicket()
  if out_lines.find(typed, index) is some((_, dismissal))
      and dismissal.batter.text != book.unknown {
    dismissal.batter.text
  } else if wicket.is_striker and delivery.batter.text != book.unknown {
    delivery.batter.text
  } else {
    earlier.first_where(each => each.index == index)?.batter
  }
}

// Whether `moved` has every wicket that the change takes from the batter who had it in `original`,
// and none that stays with him.
pub spec fn are_moves_from(
  moved: [MovedWicket],
  original: Book,
  revised: [Wicket],
  change: Change,
) -> Bool {
  if replay.replay(original) returns earlier {
    are_moves(moved, original.lines, earlier.wickets, revised, change)
  } else {
    are_moves(moved, original.lines, [], revised, change)
  }
}

// Whether `moved` has just those of the `revised` wickets whose delivery had a wicket before the
// change too, against a different batter. `had_wicket` says who that was.
spec fn are_moves(
  moved: [MovedWicket],
  typed: [Line],
  earlier: [Wicket],
  revised: [Wicket],
  change: Change,
) -> Bool {
  every index: Size {
    was_at = if change is :removed(removed) { removed.kept.get(index) else -1 } else { index }

    every was: Text {
      every now: Text {
        moved.has(MovedWicket { index, before: was, after: now })
          == (was != now
            and had_wicket(typed, earlier, was_at, was)
            and dismisses(revised, index, now))
      }
    }
  }
}

// The file's name comes first, and the earlier replay only has a say where it gives none.
spec fn had_wicket(typed: [Line], earlier: [Wicket], index: Int, batter: [u8]) -> Bool {
  if not (0 <= index < typed.size and laws.takes_wicket(typed[index])) { return false }
  named = laws.named_out(typed[index], typed[index + 1..])
  named == batter or (named is none and dismisses(earlier, index, batter))
}

spec fn dismisses(wickets: [Wicket], index: Int, batter: [u8]) -> Bool {
  any wicket in wickets { wicket.index == index and wicket.batter == batter }
}
