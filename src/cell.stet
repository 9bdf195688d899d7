// One column of a scorebook's line. The text is private to this module, so nothing can overwrite it
// without going through `rewrite`.
import unicode
import ./layout { cell_text }

const certain_mark = "!"

pub type Cell {
  pub readonly text: Text,
  pub readonly is_certain: Bool,
  pub readonly gap: Text,  // The white space that follows it.
}

// Reads a cell and the white space after it.
pub fn Cell.new(typed: Str) -> Cell {
  claim cell_text(result) == typed

  marked = typed.trim_end()
  Cell {
    text: marked.trim_suffix(certain_mark),
    is_certain: marked.ends_with(certain_mark),
    gap: typed[marked.size..],
  }
}

// The text with its mark, if it has one.
pub fn Cell.marked(self) -> Text {
  if @is_certain { @text + certain_mark } else { @text }
}

pub fn Cell.typed(self) -> Text { @marked() + @gap }

// Replaces the text, and keeps the next column where it was if there's room.
pub fn Cell.rewrite(edit self, text: Str, is_certain: Bool = false) {
  proved require not @is_certain
  claim @text == text and @is_certain == is_certain
  claim keeps_gap(old self, self)

  width = unicode.display_width(@marked()) + @gap.size
  @text = text
  @is_certain = is_certain

  // Tabs line up by themselves, and the last cell of a line has nothing after it to line up.
  if not @gap.is_empty() and @gap.bytes.all(byte => byte == ' ') {
    @gap = " ".repeat(max(width - unicode.display_width(@marked()), 1))
  }
}

// Whether the white space after a cell is as it was, or else is a run of spaces that's changed
// only in length. So a tab stays, and two columns never run together.
pub spec fn keeps_gap(before: Cell, after: Cell) -> Bool {
  after.gap == before.gap or (is_spaces(before.gap) and is_spaces(after.gap))
}

spec fn is_spaces(gap: [u8]) -> Bool {
  gap.size > 0 and every byte in gap { byte == ' ' }
}

test "a rewritten cell keeps its width where it can" {
  (before, text, after) = each(
    ("Asha  ", "Ben", "Ben   "),
    ("Ben   ", "Zoë", "Zoë   "),
    ("Ben ", "Asha", "Asha "),
    ("Asha\t", "Ben", "Ben\t"),
    ("10/0", "9/0", "9/0"),
  )
  var cell = Cell(before)
  if not cell.is_certain { cell.rewrite(text) }
  expect cell.typed() == after
}
