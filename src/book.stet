// The scorebook's file. Every character that was typed is kept, so that writing a book gives back
// the text that it was read from.
part well_formed, reading_back, rewriting

import unicode
import ./cell { Cell }
import ./innings { BattingOrder }
import ./layout { cell_text, delivery_text, dismissal_text, entry_text, line_text, text_of }
import ./outcome { Outcome }

const order_heading = "batters:"
const dismissal_heading = "out:"
const tally_mark = "="
const byte_order_mark = "\u{feff}"

// Stands for a name or a figure that the scorer has left for the replay to fill in.
pub const unknown = "?"

pub data Book { order: BattingOrder, lines: List<Line> }

// `comment` runs from the # to the end of the line, and includes the line break.
pub data Line { indent: Text, entry: Entry, comment: Text }

pub type Entry =
  | verbatim(Text)  // The batting order, or nothing.
  | delivery(Delivery)
  | dismissal(Dismissal)
  | tally(Tally)

pub type Delivery {
  pub ball: Cell,
  pub batter: Cell,
  pub readonly result: Cell,
  pub score: Cell,
  pub readonly outcome: Outcome,
}
  claim means(@result, @outcome)

// An out line, such as `out: Ben, b Jones`, which belongs to the last delivery above it. `label` is
// all that comes before the name. `how` is empty, or else runs from the comma to the comment.
pub data Dismissal { label: Text, batter: Cell, how: Text }

// A total as it stands at this point in the innings, such as `= Asha 12`. `label` is all that comes
// before the figure.
pub data Tally { label: Text, subject: Subject, figure: Cell }

pub type Subject = batter(Text) | extras | team

// Why a book can't be used, in words for the scorer.
pub data Problem { line_number: Int? = none, message: Text }

pub fn parse(text: Str) -> Book {
  claim if succeeds { text_of(result.lines) == text and result.is_well_formed() }

  // A well-formed book is read back from its text.
  claim every written: Book {
    if written.is_well_formed() and text_of(written.lines) == text {
      succeeds and result == written
    }
  }

  var order: BattingOrder? = none, lines = List<Line>()
  typed_lines = text.split_inclusive('\n')
  prove typed_lines.flat_map(typed => typed.bytes) == text
  prove are_lines(typed_lines.map(typed => typed.bytes))
  prove every written: Book {
    if written.is_well_formed() and text_of(written.lines) == text {
      written.lines.map(line_text) == typed_lines.map(typed => typed.bytes)
    }
  } by {
    lines_read_back(written, typed_lines)
  }

  for index, typed in typed_lines {
    invariant every written: Book {
      if written.is_well_formed() and text_of(written.lines) == text {
        lines == written.lines[..index] and (order is none or order == written.order)
      }
    }

    invariant text_of(lines) == typed_lines[..index].flat_map(typed => typed.bytes)
    invariant lines.map(line_text) == typed_lines[..index].map(typed => typed.bytes)
    invariant every line in lines { not hides_a_line(line.comment) }
    invariant (order is not none) == lines.any(gives_order)
    invariant if order is some(names) { are_names(names) }
    invariant every at, line in lines {
      is_framed(line.indent, entry_text(line.entry), line.comment)
        and if order is some(names) {
          is_well_formed_entry(line.entry, names, lines[..at].any(gives_order))
        } else {
          line.entry == :verbatim("")
        }
    }

    (indent, body, comment) = split_line(typed)
    if hides_a_line(comment) { fail stray_line_break(index + 1) }
    entry = parse_entry(body, edit order) catch problem {
      fail Problem { line_number: index + 1, message: problem.message }
    }

    lines.push(Line { indent, entry, comment })
  }

  Book { order: order else fail missing_order(), lines }
}

pub fn Delivery.replace_result(edit self, result: Cell, meaning: Outcome) {
  proved require not @result.is_certain and means(result, meaning)

  @result.rewrite(result.text, result.is_certain)
  @outcome = meaning
}

// Whether the outcome is the one that the result's text stands for.
pub spec fn means(result: Cell, meaning: Outcome) -> Bool { outcome.parse(result.text) == meaning }

pub fn Book.typed(self) -> Text {
  claim result == text_of(@lines)

  @lines.map(line => line.typed()).join("")
}

pub fn Line.typed(self) -> Text {
  claim result == line_text(self)

  body = match @entry {
    :verbatim(text) => text
    :delivery(Delivery { ball, batter, result, score, .. }) =>
      ball.typed() + batter.typed() + result.typed() + score.typed()
    :dismissal(Dismissal { label, batter, how }) => label + batter.typed() + how
    :tally(tally) => tally.label + tally.figure.typed()
  }

  @indent + body + @comment
}

// Returns the indent, the body and the comment.
fn split_line(typed: Str) -> (Str, Str, Str) {
  claim result.0 + result.1 + result.2 == typed
  claim if is_line(typed) { is_framed(result.0, result.1, result.2) }
  claim every line: Line {
    if is_framed(line.indent, entry_text(line.entry), line.comment) and typed == line_text(line) {
      result.0 == line.indent and result.1 == entry_text(line.entry) and result.2 == line.comment
    }
  }

  rest = typed.trim_prefix(byte_order_mark).trim_start()
  body_size = rest.find('#') else rest.trim_end().size
  (typed[..typed.size - rest.size], rest[..body_size], rest[body_size..])
}

// A comment takes any text, so it would swallow a delivery that an editor shows on the next line.
fn hides_a_line(comment: Str) -> Bool { has_line_break(unicode.trim(comment)) }

// Only LF ends a line of the book, but an editor may show any of these as doing so.
fn has_line_break(text: Str) -> Bool {
  text.chars.any(char => char is '\r' | '\u{b}' | '\u{c}' | '\u{85}' | '\u{2028}' | '\u{2029}')
}

// `order` is the batting order, once a line has given it.
fn parse_entry(body: Str, edit order: BattingOrder?) -> Entry {
  claim if succeeds { entry_text(result) == body }
  claim if succeeds {
    if result is :verbatim(text) and text != "" {
      old order is none and order is not none
    } else {
      order == old order
    }
  }

  claim if succeeds and is_plain(body) and (old order is not some(names) or are_names(names)) {
    if order is some(known) {
      is_well_formed_entry(result, known, old order is not none)
    } else {
      result == :verbatim("")
    }
  }

  claim every entry: Entry {
    every names: BattingOrder {
      if body == entry_text(entry)
          and is_well_formed_entry(entry, names, old order is not none)
          and (old order is none or old order == names)
          and are_names(names) {
        succeeds and result == entry and (order is none or order == names)
      }
    }
  } by {
    entry_starts_plainly(entry, names)
  }

  if body.is_empty() { return :verbatim("") }
  if has_heading(body) {
    if order is not none {
      fail problem("a second batting order; give each innings its own file")
    }

    order = parse_order(body)
    return :verbatim(body)
  }

  names = order else fail missing_order()
  if body.starts_with(tally_mark) {
    :tally(parse_tally(body, names))
  } else if is_out_line(body) {
    :dismissal(parse_dismissal(body, names))
  } else {
    :delivery(parse_delivery(body, names))
  }
}

fn has_heading(body: Str) -> Bool { body.bytes.starts_with_no_case_ascii(order_heading) }

fn parse_order(body: Str) -> BattingOrder {
  require has_heading(body)
  claim if succeeds and is_plain(body) { are_names(result) }

  var names = List<Text>()
  for typed in body[order_heading.size..].split(',') {
    invariant if is_plain(body) { are_names(names) }

    name = typed.trim()
    if not is_name(name) { fail problem("\"{name}\" can't be a batter's name") }
    if names.has(name) { fail problem("{name} is in the batting order twice") }
    prove if is_plain(body) { is_name_text(name) }
    names.push(name)
  }

  if has_line_break(body.trim()) { fail stray_line_break() }
  BattingOrder.of(names) else fail problem("the batting order needs at least two names")
}

// A name mustn't be mistaken for anything else that can stand in its place.
fn is_name(name: Str) -> Bool {
  name != ""
    and name != unknown
    and parse_subject(name) is :batter(_)
    and not name.has('!')
    and not name.has_controls()
}

// A name may have spaces in it, so it's whatever is left between the other columns.
fn parse_delivery(body: Str, order: BattingOrder) -> Delivery {
  claim if succeeds and is_plain(body) and are_names(order) {
    is_well_formed_delivery(result, order)
  }

  claim every written: Delivery {
    if is_well_formed_delivery(written, order)
        and are_names(order)
        and body == delivery_text(written) {
      succeeds and result == written
    }
  } by {
    delivery_splits(body, written, order)
  }

  (ball, after_ball) = split_first_cell(body)
  (before_score, score) = split_last_cell(after_ball)
  (name, result) = split_last_cell(before_score)
  if name.is_empty() {
    fail problem("expected a ball, a batter, a result and a score, as in: 0.1 {order[0]} 4 4/0")
  }

  batter = Cell(name)
  check(ball, is_pair(ball.text, '.'), "a ball's number, such as 0.1")
  check(batter, order.has(batter.text), "in the batting order")
  check_score(score)
  Delivery { ball, batter, result, score, outcome: parse_result(result) }
}

pub fn parse_result(result: Cell) -> Outcome {
  outcome.parse(result.text)
    else fail problem("\"{result.marked()}\" isn't a result, such as 4, wd, nb+2, 1lb or W")
}

fn is_out_line(body: Str) -> Bool { body.bytes.starts_with_no_case_ascii(dismissal_heading) }

fn parse_dismissal(body: Str, order: BattingOrder) -> Dismissal {
  require is_out_line(body)
  claim if succeeds { dismissal_text(result) == body }
  claim if succeeds and is_plain(body) and are_names(order) {
    is_well_formed_dismissal(result, order)
  }

  claim every written: Dismissal {
    if is_well_formed_dismissal(written, order)
        and are_names(order)
        and body == dismissal_text(written) {
      succeeds and result == written
    }
  } by {
    dismissal_splits(body, written, order)
  }

  (label, name, how) = split_out_line(body)
  if hides_a_line(how) { fail stray_line_break() }
  if name.is_empty() {
    fail problem("expected who was out, as in: out: {order[0]}, b Jones")
  }

  batter = Cell(name)
  check(batter, order.has(batter.text), "in the batting order")
  Dismissal { label, batter, how }
}

// Returns the label, the name and how. No name has a comma in it, so the first one ends the name.
fn split_out_line(body: Str) -> (Str, Str, Str) {
  require is_out_line(body)

  rest = body[dismissal_heading.size..].trim_start()
  name_size = rest.find(',') else rest.size
  (body[..body.size - rest.size], rest[..name_size], rest[name_size..])
}

fn parse_tally(body: Str, order: BattingOrder) -> Tally {
  claim if succeeds and is_plain(body) and body.starts_with(tally_mark) and are_names(order) {
    is_well_formed_tally(result, order)
  }

  claim every written: Tally {
    if is_well_formed_tally(written, order) and body == written.label + cell_text(written.figure) {
      succeeds and result == written
    }
  } by {
    tally_splits(body, written, order)
  }

  (label, figure) = split_last_cell(body)
  subject = parse_label(label)
  if subject is :batter(name) and not order.has(name) {
    fail problem("expected a batter, extras or total, and a figure, as in: = {order[0]} 12")
  }

  match subject {
    :batter(_) | :extras => check(figure, is_number(figure.text), "a number of runs")
    :team => check_score(figure)
  }

  Tally { label, subject, figure }
}

fn parse_label(label: Str) -> Subject { parse_subject(label.trim_prefix(tally_mark).trim()) }

fn parse_subject(name: Str) -> Subject {
  if name.equals_no_case_ascii("extras") { return :extras }
  if name.equals_no_case_ascii("total") { return :team }
  :batter(name)
}

fn check_score(score: Cell) {
  check(score, is_pair(score.text, '/'), "a score, such as 47/2")
}

// A cell that the replay derives has to be valid, or else left unknown.
fn check(cell: Cell, is_valid: Bool, expected: Str) {
  if not is_valid and cell.marked() != unknown {
    fail problem("\"{cell.marked()}\" isn't {expected}")
  }
}

// The replay compares figures as text, so each number has just one spelling.
fn is_number(text: Str) -> Bool {
  claim result == is_numeral(text)

  text.to_u64() is some(number) and "{number}" == text
}

fn is_pair(text: Str, separator: Ascii) -> Bool {
  claim result == is_two_numerals(text, separator)

  (first, some(second)) = text.cut(separator) else return false
  is_number(first) and is_number(second)
}

fn split_first_cell(text: Str) -> (Cell, Str) {
  claim cell_text(result.0) + result.1 == text
  claim is_blank(result.0.gap)
  claim result.1.size == 0 or (result.0.gap.bytes.any(is_separator) and not is_space(result.1[0]))

  word_end = text.bytes.find_where(is_separator) else text.size
  rest = text[word_end..].trim_start()
  (Cell(text[..text.size - rest.size]), rest)
}

fn split_last_cell(text: Str) -> (Str, Cell) {
  claim result.0 + cell_text(result.1) == text
  claim is_blank(result.1.gap)
  claim result.0.size == 0 or ends_column(result.0)

  word_start = if text.trim_end().bytes.find_last_where(is_separator) is some(at) {
    at + 1
  } else {
    0
  }

  (text[..word_start], Cell(text[word_start..]))
}

fn is_separator(byte: u8) -> Bool { byte is ' ' | '\t' }

fn problem(message: Str) -> Problem { Problem { message } }

fn stray_line_break(line_number: Int? = none) -> Problem {
  Problem {
    line_number,
    message: "has a line break that isn't LF or CR LF; delete it and type it again",
  }
}

fn missing_order() -> Problem {
  problem("expected the batting order first, as in: {order_heading} Asha, Ben, Cal")
}
