// Replays a book's results from the first ball, and brings its derived names and figures into line.
import ./book { Book, Delivery, Line, Problem, Tally }
import ./cell { Cell, keeps_gap }
import ./innings { Innings }

// A cell that the replay disagreed with. If it's certain, it's a contradiction and was kept.
// Otherwise it was rewritten.
pub data Difference { column: Text, typed: Text, replayed: Text, is_certain: Bool }

// `differences` has a list for each of the book's lines.
pub data Replay { book: Book, differences: List<List<Difference>>, innings: Innings }

pub fn replay(original: Book) -> Replay {
  claim if succeeds { result.book.order == original.order }
  claim if succeeds { result.book.lines.size == original.lines.size }
  claim if succeeds {
    every at in 0..original.lines.size { is_preserved(original.lines[at], result.book.lines[at]) }
  }

  // No run is lost or made up, whatever the scorer saw.
  claim if succeeds { result.innings.total == original.lines.sum(runs_scored) }

  var innings = Innings(original.order), lines = List<Line>()
  var differences = List<List<Difference>>()
  for index, typed in original.lines {
    var line = typed
    if innings.is_all_out and line.entry is :delivery(_) { fail after_all_out(index + 1) }
    differences.push(replay_line(edit innings, edit line))
    lines.push(line)
  }

  Replay { book: Book { order: original.order, lines }, differences, innings }
}

fn replay_line(edit innings: Innings, edit line: Line) -> List<Difference> {
  require not (innings.is_all_out and line.entry is :delivery(_))
  claim is_preserved(old line, line)

  match edit line.entry {
    :verbatim(_) => []
    :delivery(delivery) => replay_delivery(edit innings, edit delivery)
    :tally(tally) => replay_tally(innings, edit tally)
  }
}

fn replay_delivery(edit innings: Innings, edit delivery: Delivery) -> List<Difference> {
  require not innings.is_all_out

  // The line names the batter who was seen, or else the one on strike, and that's who gets its
  // runs.
  claim delivery.batter.text
    == if (old delivery).batter.is_certain {
      (old delivery).batter.text
    } else {
      (old innings).striker
    }

  claim innings.runs_of(delivery.batter.text)
    == (old innings).runs_of(delivery.batter.text) + delivery.outcome.off_bat
  claim delivery.score.is_certain or delivery.score.text == innings.score()

  // A contradiction is reported just when something certain isn't what the replay has.
  claim result.any(difference => difference.is_certain)
    == (contradicts(delivery.ball, (old innings).next_ball())
      or contradicts(delivery.batter, (old innings).striker)
      or contradicts(delivery.score, innings.score()))

  var differences = List<Difference>()
  reconcile(edit delivery.ball, "ball", innings.next_ball(), edit differences)
  reconcile(edit delivery.batter, "batter", innings.striker, edit differences)
  if delivery.batter.is_certain { innings.give_strike(delivery.batter.text) }
  innings.play(delivery.outcome)
  reconcile(edit delivery.score, "score", innings.score(), edit differences)
  differences
}

fn replay_tally(innings: Innings, edit tally: Tally) -> List<Difference> {
  (column, figure) = match tally.subject {
    :batter(name) => ("{name}'s runs", "{innings.runs_of(name)}")
    :extras => ("extras", "{innings.extras}")
    :team => ("total", innings.score())
  }

  var differences = List<Difference>()
  reconcile(edit tally.figure, column, figure, edit differences)
  differences
}

fn reconcile(edit cell: Cell, column: Str, replayed: Str, edit differences: List<Difference>) {
  claim if (old cell).is_certain { cell == old cell } else { cell.text == replayed }
  claim keeps_certain(old cell, cell)

  if cell.text == replayed { return }
  differences.push(Difference { column, typed: cell.text, replayed, is_certain: cell.is_certain })
  if not cell.is_certain { cell.rewrite(replayed) }
}

fn after_all_out(line_number: Int) -> Problem {
  Problem { line_number, message: "a delivery after the last batter in the batting order is out" }
}

// Whether `after` still has all that was the scorer's own in `before`: its layout, its comment, its
// result and whatever she marked as certain.
pub spec fn is_preserved(before: Line, after: Line) -> Bool {
  after.indent == before.indent and after.comment == before.comment and match before.entry {
    :verbatim(_) => after.entry == before.entry
    :delivery(was) => after.entry is :delivery(now)
      and now.result == was.result
      and now.outcome == was.outcome
      and keeps_certain(was.ball, now.ball)
      and keeps_certain(was.batter, now.batter)
      and keeps_certain(was.score, now.score)
    :tally(was) => after.entry is :tally(now)
      and now.label == was.label
      and now.subject == was.subject
      and keeps_certain(was.figure, now.figure)
  }
}

pub spec fn keeps_certain(before: Cell, after: Cell) -> Bool {
  if before.is_certain {
    after == before
  } else {
    not after.is_certain and keeps_gap(before, after)
  }
}

spec fn contradicts(cell: Cell, replayed: Str) -> Bool { cell.is_certain and cell.text != replayed }

spec fn runs_scored(line: Line) -> Int {
  :delivery(Delivery { outcome, .. }) = line.entry else return 0
  outcome.off_bat + outcome.byes + outcome.penalty + if outcome.call == :legal { 0 } else { 1 }
}
