// Why a book is still well formed after some of its cells are rewritten, or its lines removed.
part of book

import ./cell { keeps_gap }

// Whether the line differs only in its cells, each of which has a text that may stand there.
pub spec fn is_rewritten(before: Line, after: Line, order: BattingOrder) -> Bool {
  after.indent == before.indent and after.comment == before.comment and match before.entry {
    :verbatim(_) => after.entry == before.entry
    :delivery(was) => after.entry is :delivery(now)
      and keeps_gap(was.ball, now.ball)
      and (now.ball == was.ball or is_two_numerals(now.ball.text, '.'))
      and keeps_gap(was.batter, now.batter)
      and (now.batter == was.batter or order.has(now.batter.text))
      and keeps_gap(was.result, now.result)
      and keeps_gap(was.score, now.score)
      and (now.score == was.score or is_two_numerals(now.score.text, '/'))
    :dismissal(was) => after.entry is :dismissal(now)
      and now.label == was.label
      and now.how == was.how
      and keeps_gap(was.batter, now.batter)
      and (now.batter == was.batter or order.has(now.batter.text))
    :tally(was) => after.entry is :tally(now)
      and now.label == was.label
      and now.subject == was.subject
      and keeps_gap(was.figure, now.figure)
      and (now.figure == was.figure
        or if now.subject is :team {
          is_two_numerals(now.figure.text, '/')
        } else {
          is_numeral(now.figure.text)
        })
  }
}

pub proof fn stays_well_formed(before: Book, after: Book) {
  require before.is_well_formed(),
    after.order == before.order,
    after.lines.size == before.lines.size
  require every at, line in before.lines { is_rewritten(line, after.lines[at], before.order) }
  claim after.is_well_formed()

  prove after.lines.map(gives_order) == before.lines.map(gives_order)
  prove every at in 0..=before.lines.size {
    after.lines[..at].any(gives_order) == before.lines[..at].any(gives_order)
  }

  prove every at, line in after.lines {
    is_framed(line.indent, entry_text(line.entry), line.comment)
      and is_well_formed_entry(line.entry, before.order, before.lines[..at].any(gives_order))
      and is_line(line_text(line))
      and (line_text(line).last() == '\n') == (line_text(before.lines[at]).last() == '\n')
  } by {
    line_stays_well_formed(
      before.lines[at],
      line,
      before.order,
      before.lines[..at].any(gives_order),
    )
  }
}

// `kept` has the old index of each line that's left.
pub proof fn stays_well_formed_without(before: Book, after: Book, kept: [Int]) {
  require after.order == before.order, after.lines.size == kept.size
  require every at, was_at in kept {
    0 <= was_at < before.lines.size and after.lines[at] == before.lines[was_at]
  }

  require every later in 0..kept.size {
    every earlier in 0..later { kept[earlier] < kept[later] }
  }

  require every at, line in before.lines { line.entry is not :verbatim(_) or kept.has(at) }
  claim if before.is_well_formed() { after.is_well_formed() }

  if not before.is_well_formed() { return }
  prove every at, was_at in kept {
    after.lines[..at].any(gives_order) == before.lines[..was_at].any(gives_order)
  }
}

proof fn line_stays_well_formed(
  before: Line,
  after: Line,
  order: BattingOrder,
  is_order_known: Bool,
) {
  require is_rewritten(before, after, order), are_names(order), is_line(line_text(before))
  require is_framed(before.indent, entry_text(before.entry), before.comment)
  require is_well_formed_entry(before.entry, order, is_order_known)
  claim is_framed(after.indent, entry_text(after.entry), after.comment)
  claim is_well_formed_entry(after.entry, order, is_order_known)
  claim is_line(line_text(after))
  claim (line_text(after).last() == '\n') == (line_text(before).last() == '\n')

  if before.entry is :verbatim(_) { return }
  prove is_well_formed_entry(after.entry, order, true)
  entry_starts_plainly(after.entry, order)
  entry_ends_plainly(after.entry, order)
}

spec fn last_gap(entry: Entry) -> [u8] {
  match entry {
    :verbatim(_) => []
    :delivery(delivery) => delivery.score.gap
    :dismissal(Dismissal { batter, how, .. }) => if how.size == 0 {
      batter.gap
    } else if is_space(how.bytes[how.size - 1]) {
      how
    } else {
      []
    }
    :tally(tally) => tally.figure.gap
  }
}

proof fn entry_ends_plainly(entry: Entry, order: BattingOrder) {
  require is_well_formed_entry(entry, order, true), are_names(order), entry is not :verbatim(_)
  claim is_plain(entry_text(entry))
  claim entry_text(entry).last() is some(last) and is_space(last) == (last_gap(entry).size > 0)
}

pub proof fn count_is_numeral(count: Int) {
  require 0 <= count < 1 << 64
  claim is_numeral(signed_decimal(count))
}

pub proof fn counts_are_numerals(first: Int, separator: u8, second: Int) {
  require 0 <= first < 1 << 64, 0 <= second < 1 << 64, separator is '.' | '/'
  claim is_two_numerals(signed_decimal(first) + [separator] + signed_decimal(second), separator)
}
