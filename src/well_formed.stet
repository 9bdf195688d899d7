// The shape of a book that can be written to a file and read back, for claims to use.
part of book

pub spec fn Book.is_well_formed(self) -> Bool {
  are_names(@order)
    and @lines.any(gives_order)
    and are_lines(@lines.map(line_text))
    and every at, line in @lines {
      is_framed(line.indent, entry_text(line.entry), line.comment)
        and not hides_a_line(line.comment)
        and is_well_formed_entry(line.entry, @order, @lines[..at].any(gives_order))
    }
}

spec fn gives_order(line: Line) -> Bool { line.entry is :verbatim(text) and text != "" }

// Whether there's a line break at the end of each but the last, and nowhere else.
spec fn are_lines(lines: [[u8]]) -> Bool {
  every at, line in lines {
    is_line(line) and (at == lines.size - 1 or line.last() == '\n')
  }
}

spec fn is_line(text: [u8]) -> Bool {
  text.size > 0 and every at in 0..text.size - 1 { text[at] != '\n' }
}

// Whether the indent and the comment take all that they can of the line, and no more.
spec fn is_framed(indent: [u8], body: [u8], comment: [u8]) -> Bool {
  is_blank(if indent.starts_with(byte_order_mark) { indent[3..] } else { indent })
    and is_plain(body)
    and if body.size == 0 {
      comment.size == 0 or comment[0] == '#'
    } else {
      not is_space(body[0])
        and (indent.size > 0 or not (body + comment).starts_with(byte_order_mark))
        and (comment.first() == '#' or (is_blank(comment) and not is_space(body[body.size - 1])))
    }
}

spec fn is_well_formed_entry(entry: Entry, order: BattingOrder, is_order_known: Bool) -> Bool {
  match entry {
    :verbatim(text) => text == "" or (not is_order_known and lists(text, order))
    :delivery(delivery) => is_order_known and is_well_formed_delivery(delivery, order)
    :dismissal(dismissal) => is_order_known and is_well_formed_dismissal(dismissal, order)
    :tally(tally) => is_order_known and is_well_formed_tally(tally, order)
  }
}

spec fn lists(body: Text, order: BattingOrder) -> Bool {
  are_names(order) and has_heading(body) and parse_order(body) returns names and names == order
}

spec fn are_names(names: [Text]) -> Bool {
  every name in names { is_name_text(name) }
}

spec fn is_name_text(name: [u8]) -> Bool {
  name.size > 0
    and is_plain(name)
    and not name.has('!')
    and not name.has(',')
    and not is_space(name[0])
    and not is_space(name[name.size - 1])
}

spec fn is_well_formed_delivery(delivery: Delivery, order: BattingOrder) -> Bool {
  Delivery { ball, batter, result, score, .. } = delivery
  (is_unknown(ball) or is_two_numerals(ball.text, '.'))
    and (is_unknown(batter) or order.has(batter.text))
    and (is_unknown(score) or is_two_numerals(score.text, '/'))
    and is_gap(ball.gap)
    and ball.gap.bytes.any(is_separator)
    and is_gap(batter.gap)
    and ends_column(batter.gap)
    and is_gap(result.gap)
    and ends_column(result.gap)
    and is_gap(score.gap)
}

spec fn is_well_formed_dismissal(dismissal: Dismissal, order: BattingOrder) -> Bool {
  Dismissal { label, batter, how } = dismissal
  is_out_line(label)
    and is_gap(label.bytes[dismissal_heading.size..])
    and (is_unknown(batter) or order.has(batter.text))
    and is_gap(batter.gap)
    and (how.size == 0 or how.bytes[0] == ',')
    and is_plain(how)
    and not hides_a_line(how)
}

spec fn is_well_formed_tally(tally: Tally, order: BattingOrder) -> Bool {
  Tally { label, subject, figure } = tally
  label.bytes.first() == '='
    and is_plain(label)
    and ends_column(label)
    and subject == parse_label(label)
    and (subject is not :batter(name) or order.has(name))
    and (is_unknown(figure)
      or if subject is :team { is_two_numerals(figure.text, '/') } else { is_numeral(figure.text) })
    and is_gap(figure.gap)
}

spec fn is_unknown(cell: Cell) -> Bool { cell.text == "?" and not cell.is_certain }

pub spec fn is_numeral(text: [u8]) -> Bool {
  number = value_of_digits(text, 10)
  0 <= number < 1 << 64 and text == signed_decimal(number)
}

pub spec fn is_two_numerals(text: [u8], separator: u8) -> Bool {
  (first, some(second)) = text.cut(separator) else return false
  is_numeral(first) and is_numeral(second)
}

spec fn is_plain(text: [u8]) -> Bool {
  every byte in text { byte != '#' and byte != '\n' }
}

spec fn is_blank(text: [u8]) -> Bool {
  every byte in text { is_space(byte) }
}

spec fn is_gap(text: [u8]) -> Bool {
  every byte in text { is_space(byte) and byte != '\n' }
}

spec fn ends_column(text: [u8]) -> Bool { text.last() is some(byte) and is_separator(byte) }

spec fn is_space(byte: u8) -> Bool { byte is ' ' | '\t' | '\n' | '\r' | 12 }
