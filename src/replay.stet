// Replays a book's results from the first ball, and brings its derived names and figures into line.
part replay_spelling

import ./book { Book, Delivery, Dismissal, Line, Problem, Tally }
import ./cell { Cell, keeps_gap }
import ./columns
import ./innings { BattingOrder, Innings }
import ./laws { Figure, cells, figures, positions_after, runs_scored }
import ./out_lines

// A cell that the replay disagreed with. If it's certain, it's a contradiction and was kept.
// Otherwise it was rewritten.
pub data Difference { column: Text, typed: Text, replayed: Text, is_certain: Bool }

// `index` is that of the delivery's line. `expected` is who would have been out, if the scorer
// hadn't seen who was. `total` is the team's runs after the delivery.
pub data Wicket { index: Size, ball: Text, batter: Text, expected: Text, total: Int }

// `differences` has a list for each of the book's lines.
pub type Replay {
  pub readonly book: Book,
  pub readonly differences: List<List<Difference>>,
  pub readonly wickets: List<Wicket>,
  pub readonly innings: Innings,
}
  claim is_innings_of(@book, @innings)
  claim @differences.size == @book.lines.size
  claim every at, line in @book.lines {
    @differences[at].any(difference => difference.is_certain)
      == laws.contradicts(line, figures(@book.order, @book.lines[..at], line, none))
  }
  claim every at, line in @book.lines {
    line.entry is not :delivery(_)
      or @book.lines[..at].count(laws.takes_wicket) < @book.order.size - 1
  }
  claim are_wickets_of(@book.lines, @wickets) and is_in_order(@wickets)
  claim if @wickets.last() is some(last) { last.expected == laws.due_out(@book.order, @book.lines) }

pub fn replay(original: Book) -> Replay {
  claim fails
    == laws.is_refused(original.order, original.lines, original.lines.map(laws.outcome_on))
  claim if succeeds { result.book.order == original.order }
  claim if succeeds { result.book.lines.size == original.lines.size }
  claim if succeeds {
    every at in 0..original.lines.size { is_preserved(original.lines[at], result.book.lines[at]) }
  }

  // No run is lost or made up, whatever the scorer saw.
  claim if succeeds { result.innings.total == original.lines.sum(runs_scored) }
  claim if succeeds { result.follows_laws(original.lines) }
  claim if succeeds {
    result.innings.positions() == positions_after(original.order, result.book.lines, none)
  }

  claim if succeeds and original.is_well_formed() { result.book.is_well_formed() }

  var replayed = Replay {
    book: Book { order: original.order, lines: [] },
    differences: [],
    wickets: [],
    innings: Innings(original.order),
  }

  spec outcomes = original.lines.map(laws.outcome_on)
  for index, line in original.lines {
    // Each line is scored from those above it and from its out line as that was typed, so a later
    // line can't make an earlier one wrong.
    invariant replayed.book.lines.size == index
      and replayed.is_scored_with(original.lines, original.lines)
    invariant replayed.book.order == original.order
    invariant every at in 0..index { is_preserved(original.lines[at], replayed.book.lines[at]) }
    invariant replayed.innings.positions() == positions_after(
      original.order,
      replayed.book.lines,
      laws.seen_out(original.lines[index..]),
    )
    invariant every at in 0..index {
      not laws.is_stray(original.lines[at], original.lines[..at], outcomes)
        and not laws.clashes(
          original.lines[at],
          outcomes[at],
          laws.seen_out(original.lines[at + 1..]),
        )
    }

    invariant replayed.innings.wickets == original.lines[..index].count(laws.takes_wicket)
    invariant every at in 0..index {
      if original.lines[at].entry is :delivery(_) {
        original.lines[..at].count(laws.takes_wicket) < original.order.size - 1
      }
    }

    invariant replayed.innings.total == original.lines[..index].sum(runs_scored)

    if replayed.innings.is_all_out and line.entry is :delivery(_) { fail after_all_out(index + 1) }
    if line.entry is :dismissal(_) { out_lines.check_has_wicket(original.lines[..index]) }
    out_lines.check_names_fit(original.lines, index)
    replayed.add_line(line, out_lines.seen_out(original.lines, index))
  }

  prove every at in 0..=original.lines.size {
    laws.seen_out(original.lines[at..]) == laws.seen_out(replayed.book.lines[at..])
  } by {
    out_lines.same_seen_out(original.lines, replayed.book.lines, at)
  }

  proof writes_well_formed(original, replayed)
  replayed
}

// `seen_out` is the batter whom the scorer saw dismissed, if the line is a delivery that has one.
fn Replay.add_line(edit self, typed: Line, seen_out: Text?) {
  require not (@innings.is_all_out and typed.entry is :delivery(_))
  proved require not laws.clashes(typed, laws.outcome_on(typed), seen_out)
  proved require typed.entry is not :delivery(_)
    or @innings.positions() == positions_after(@book.order, @book.lines, none)
  claim @book.order == old @book.order
  claim @innings.positions()
    == if typed.entry is :delivery(_) {
      positions_after(@book.order, @book.lines, seen_out)
    } else {
      (old @innings).positions()
    }

  claim if laws.takes_wicket(typed) {
    @wickets.last() is some(wicket)
      and @wickets == old @wickets + [wicket]
      and wicket.index == (old @book.lines).size
      and wicket.batter
        == laws.dismissed(@book.order, old @book.lines, @book.lines[wicket.index], seen_out)
  } else {
    @wickets == old @wickets
  }

  claim @book.lines.last() is some(line)
    and @differences.last() is some(differences)
    and @book.lines == old @book.lines + [line]
    and @differences == old @differences + [differences]
    and is_preserved(typed, line)
    and is_replayed(typed, line, figures(@book.order, old @book.lines, line, seen_out), differences)

  var line = typed
  @differences.push(match edit line.entry {
    :verbatim(_) => []
    :delivery(delivery) =>
      replay_delivery(edit @innings, edit @wickets, @book.lines.size, edit delivery, seen_out)
    :dismissal(dismissal) => replay_dismissal(@wickets, edit dismissal)
    :tally(tally) => replay_tally(@innings, edit tally)
  })

  @book.lines.push(line)
}

fn replay_delivery(
  edit innings: Innings,
  edit wickets: List<Wicket>,
  index: Size,
  edit delivery: Delivery,
  seen_out: Text?,
) -> List<Difference> {
  require not innings.is_all_out
  proved require not laws.names_clash(delivery.batter, delivery.outcome, seen_out)

  spec over = (old innings).over.count()
  spec ready = (old innings).positions().after_move(over, over.settled_by(old delivery))

  // The line names the batter who was seen, or else the one on strike after the trades, and
  // that's who gets its runs.
  claim delivery.batter.text
    == if (old delivery).batter.is_certain {
      (old delivery).batter.text
    } else {
      ready.after_trades(old delivery, seen_out).striker
    }

  claim innings.runs_of(delivery.batter.text)
    == (old innings).runs_of(delivery.batter.text) + delivery.outcome.off_bat
  claim delivery.score.is_certain or delivery.score.text == innings.score()

  claim innings.positions() == (old innings).positions().after_delivery(delivery, seen_out, over)
  claim innings.over.count() == over.settled_by(delivery).after_ball(delivery.outcome)

  // A contradiction is reported just when something certain isn't what the replay has.
  claim result.any(difference => difference.is_certain)
    == (is_certain_but_not(delivery.ball, over.next_ball())
      or is_certain_but_not(delivery.batter, ready.striker)
      or is_certain_but_not(delivery.score, innings.score()))

  var differences = List<Difference>()
  var ball = innings.over.next_ball()
  reconcile(edit delivery.ball, columns.ball, ball, edit differences)
  if delivery.ball.is_certain {
    innings.settle_over(delivery.ball.text)
    ball = innings.over.next_ball()
  }

  if delivery.batter.is_certain {
    reconcile(edit delivery.batter, columns.batter, innings.striker, edit differences)
    innings.give_strike(delivery.batter.text)
  }

  due_out = innings.dismissed_by(delivery.outcome)
  if seen_out is some(batter) { innings.trade_for_wicket(batter, delivery.outcome) }

  // A derived name comes after the trades, since either of them can change who faces the ball.
  if not delivery.batter.is_certain {
    reconcile(edit delivery.batter, columns.batter, innings.striker, edit differences)
  }

  innings.play(delivery.outcome)
  reconcile(edit delivery.score, columns.score, innings.score(), edit differences)
  if due_out is some(expected) {
    wickets.push(Wicket {
      index,
      ball,
      batter: seen_out else expected,
      expected,
      total: innings.total,
    })
  }

  differences
}

fn replay_dismissal(wickets: [Wicket], edit dismissal: Dismissal) -> List<Difference> {
  wicket = wickets.last() else panic("an out line follows a wicket")
  var differences = List<Difference>()
  reconcile(edit dismissal.batter, columns.dismissed_batter, wicket.expected, edit differences)
  differences
}

fn replay_tally(innings: Innings, edit tally: Tally) -> List<Difference> {
  (column, figure) = match tally.subject {
    :batter(name) => (columns.runs_of(name), "{innings.runs_of(name)}")
    :extras => (columns.extras, "{innings.extras}")
    :team => (columns.total, innings.score())
  }

  var differences = List<Difference>()
  reconcile(edit tally.figure, column, figure, edit differences)
  differences
}

fn reconcile(edit cell: Cell, column: Str, replayed: Str, edit differences: List<Difference>) {
  claim if (old cell).is_certain { cell == old cell } else { cell.text == replayed }
  claim keeps_certain(old cell, cell)
  claim differences.map(finding)
    == (old differences).map(finding) + findings(old cell, Figure { column, text: replayed })

  if cell.text == replayed { return }
  differences.push(Difference { column, typed: cell.text, replayed, is_certain: cell.is_certain })
  if not cell.is_certain { cell.rewrite(replayed) }
}

fn after_all_out(line_number: Int) -> Problem {
  Problem { line_number, message: "a delivery after the last batter in the batting order is out" }
}

// Whether there's one for each delivery that takes a wicket, in order, with its number and the
// total.
pub spec fn are_wickets_of(lines: [Line], wickets: [Wicket]) -> Bool {
  wickets.size == lines.count(laws.takes_wicket) and every fallen, wicket in wickets {
    wicket.index < lines.size
      and laws.takes_wicket(lines[wicket.index])
      and lines[..wicket.index].count(laws.takes_wicket) == fallen
      and wicket.ball == laws.over_for(lines[..wicket.index], lines[wicket.index]).next_ball()
      and wicket.total == lines[..=wicket.index].sum(runs_scored)
  }
}

pub spec fn is_in_order(wickets: [Wicket]) -> Bool {
  every later in 0..wickets.size {
    every earlier in 0..later { wickets[earlier].index < wickets[later].index }
  }
}

// Whether every line of the book is scored by the rules, and has a list of just those cells of
// `typed` that said something else, and whether each wicket is against the batter that they give.
pub spec fn Replay.follows_laws(self, typed: [Line]) -> Bool {
  @book.lines.size == typed.size and @is_scored_with(typed, @book.lines)
}

// The out lines are taken from `whole`, since a book that's partly replayed may not have them yet.
spec fn Replay.is_scored_with(self, typed: [Line], whole: [Line]) -> Bool {
  Book { order, lines } = @book
  lines.size <= typed.size == whole.size
    and (every at, line in lines {
      is_replayed(
        typed[at],
        line,
        figures(order, lines[..at], line, laws.seen_out(whole[at + 1..])),
        @differences[at],
      )
    })
    and every wicket in @wickets {
      wicket.batter == laws.dismissed(
        order,
        lines[..wicket.index],
        lines[wicket.index],
        laws.seen_out(whole[wicket.index + 1..]),
      )
    }
}

// Whether the innings' figures are as they should be after the book's last line.
spec fn is_innings_of(scorebook: Book, innings: Innings) -> Bool {
  Book { order, lines } = scorebook
  innings.total == lines.sum(runs_scored)
    and innings.extras == lines.sum(laws.extras_on)
    and innings.wickets == lines.count(laws.takes_wicket)
    and innings.is_all_out == (innings.wickets == order.size - 1)
    and innings.waiting.size == max(order.size - 2 - innings.wickets, 0)
    and innings.wickets < order.size
    and innings.over.count() == laws.over_after(lines)
    and every batter: Text { innings.runs_of(batter) == laws.runs_of(lines, batter) }
}

spec fn is_replayed(before: Line, after: Line, due: [Figure], differences: [Difference]) -> Bool {
  listed = differences.map(finding)
  match (cells(before), cells(after), due) {
    ([], [], []) => listed == []
    ([was], [now], [figure]) => is_scored(now, figure) and listed == findings(was, figure)
    ([ball_was, batter_was, score_was], [ball, batter, score], [number, striker, total]) =>
      is_scored(ball, number)
        and is_scored(batter, striker)
        and is_scored(score, total)
        and listed
          == findings(ball_was, number) + findings(batter_was, striker) + findings(score_was, total)
    else => false
  }
}

spec fn is_scored(cell: Cell, figure: Figure) -> Bool {
  cell.is_certain or cell.text == figure.text
}

// A Difference, as a claim can build it.
spec data Finding { figure: Figure, typed: [u8], is_certain: Bool }

spec fn finding(difference: Difference) -> Finding {
  Difference { column, typed, replayed, is_certain } = difference
  Finding { figure: Figure { column, text: replayed }, typed, is_certain }
}

spec fn findings(cell: Cell, figure: Figure) -> [Finding] {
  if cell.text == figure.text { return [] }
  [Finding { figure, typed: cell.text, is_certain: cell.is_certain }]
}

// Whether `after` still has all that was the scorer's own in `before`: its layout, its comment, its
// result and whatever she marked as certain.
pub spec fn is_preserved(before: Line, after: Line) -> Bool {
  after.indent == before.indent and after.comment == before.comment and match before.entry {
    :verbatim(_) => after.entry == before.entry
    :delivery(was) => after.entry is :delivery(now)
      and now.result == was.result
      and now.outcome == was.outcome
      and keeps_certain(was.ball, now.ball)
      and keeps_certain(was.batter, now.batter)
      and keeps_certain(was.score, now.score)
    :dismissal(was) => after.entry is :dismissal(now)
      and now.label == was.label
      and now.how == was.how
      and keeps_certain(was.batter, now.batter)
    :tally(was) => after.entry is :tally(now)
      and now.label == was.label
      and now.subject == was.subject
      and keeps_certain(was.figure, now.figure)
  }
}

pub spec fn keeps_certain(before: Cell, after: Cell) -> Bool {
  if before.is_certain {
    after == before
  } else {
    not after.is_certain and keeps_gap(before, after)
  }
}

spec fn is_certain_but_not(cell: Cell, replayed: [u8]) -> Bool {
  cell.is_certain and cell.text != replayed
}
