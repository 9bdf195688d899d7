// Why each part of a well-formed book is read back from its text.
part of book

proof fn lines_read_back(written: Book, typed_lines: [Str]) {
  require written.is_well_formed(), are_lines(typed_lines.map(typed => typed.bytes))
  require typed_lines.flat_map(typed => typed.bytes) == text_of(written.lines)
  claim written.lines.map(line_text) == typed_lines.map(typed => typed.bytes)

  map_then_flatten(written.lines, line_text)
  map_then_flatten(typed_lines, typed => typed.bytes)

  lines_are_unique(written.lines.map(line_text), typed_lines.map(typed => typed.bytes))
}

proof fn map_then_flatten<T: Exact>(items: [T], text: fn(T) -> [u8]) {
  claim items.map(text).flat_map(line => line) == items.flat_map(text)

  if items.size > 0 { map_then_flatten(items[..items.size - 1], text) }
}

proof fn lines_are_unique(left: [[u8]], right: [[u8]]) {
  require are_lines(left), are_lines(right)
  require left.flat_map(line => line) == right.flat_map(line => line)
  claim left == right

  if left.size > 0 and right.size > 0 {
    spec whole = left.flat_map(line => line)
    prove whole == left[0] + left[1..].flat_map(line => line)
    prove whole == right[0] + right[1..].flat_map(line => line)
    lines_are_unique(left[1..], right[1..])
  }
}

spec fn is_word(text: [u8]) -> Bool {
  text.size > 0 and every byte in text { not is_space(byte) and byte != '!' and byte != '#' }
}

proof fn cell_reads_back(typed: Str, cell: Cell) {
  require typed == cell_text(cell), is_name_text(cell.text), is_gap(cell.gap)
  claim Cell(typed) == cell
}

proof fn first_cell_reads_back(text: Str, cell: Cell, rest: [u8]) {
  require text == cell_text(cell) + rest, is_word(cell.text), is_gap(cell.gap)
  require cell.gap.bytes.any(is_separator), rest.size > 0, not is_space(rest[0])
  claim split_first_cell(text).0 == cell and split_first_cell(text).1 == rest
}

proof fn last_cell_reads_back(text: Str, rest: [u8], cell: Cell) {
  require text == rest + cell_text(cell), is_word(cell.text), is_gap(cell.gap), ends_column(rest)
  claim split_last_cell(text).0 == rest and split_last_cell(text).1 == cell
}

proof fn delivery_splits(body: Str, delivery: Delivery, order: BattingOrder) {
  require is_well_formed_delivery(delivery, order),
    are_names(order),
    body == delivery_text(delivery)
  claim {
    (ball, after_ball) = split_first_cell(body)
    (before_score, score) = split_last_cell(after_ball)
    (name, typed) = split_last_cell(before_score)
    ball == delivery.ball
      and score == delivery.score
      and typed == delivery.result
      and name.size > 0
      and Cell(name) == delivery.batter
  }

  Delivery { ball, batter, result: typed, score, .. } = delivery
  first_cell_reads_back(body, ball, cell_text(batter) + cell_text(typed) + cell_text(score))
  after_ball = split_first_cell(body).1
  last_cell_reads_back(after_ball, cell_text(batter) + cell_text(typed), score)
  before_score = split_last_cell(after_ball).0
  last_cell_reads_back(before_score, cell_text(batter), typed)
  cell_reads_back(split_last_cell(before_score).0, batter)
}

proof fn dismissal_splits(body: Str, dismissal: Dismissal, order: BattingOrder) {
  require is_well_formed_dismissal(dismissal, order),
    are_names(order),
    body == dismissal_text(dismissal)
  claim {
    (label, name, how) = split_out_line(body)
    label == dismissal.label
      and how == dismissal.how
      and name.size > 0
      and Cell(name) == dismissal.batter
  }

  spec named = cell_text(dismissal.batter)
  prove named.size > 0 and not is_space(named[0]) and not named.has(',')
  cell_reads_back(split_out_line(body).1, dismissal.batter)
}

proof fn tally_splits(body: Str, tally: Tally, order: BattingOrder) {
  require is_well_formed_tally(tally, order), body == tally.label + cell_text(tally.figure)
  claim split_last_cell(body).0 == tally.label and split_last_cell(body).1 == tally.figure

  last_cell_reads_back(body, tally.label, tally.figure)
}

// A delivery, an out line or a total can't be mistaken for any other kind of line.
proof fn entry_starts_plainly(entry: Entry, order: BattingOrder) {
  claim if is_well_formed_entry(entry, order, true)
      and are_names(order)
      and entry is not :verbatim(_) {
    entry_text(entry).first() is some(first)
      and if entry is :tally(_) {
        first == '='
      } else if entry is :dismissal(_) {
        first is 'o' | 'O'
      } else {
        first is '0'..='9' | '?'
      }
  }
}
