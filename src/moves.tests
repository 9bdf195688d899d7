import ./book as books
import ./correction { Correction }
import ./revision { Request, Revision }

fn moves_in(lines: Str, request: Request) -> Text {
  revised = Revision(books.parse("batters: A, B, C, D\n{lines}"), request)
  revised.moved.map(wicket => "{wicket.before} -> {wicket.after}").join(", ")
}

// The earlier replay has B facing the wicket's ball, and after either change it's A.
test "who was out is the out line's name, or else a W's batter, or else the earlier replay's" {
  (wicket, moved) = each(
    ("? C W ?\n# tea\n= total ?\nout: D", "D -> A"),
    ("? C W ?\nout: A", ""),
    ("? C W ?\nout: ?", "C -> A"),
    ("? C W ?", "C -> A"),
    ("? A W ?", ""),
    ("? ? W ?\nout: ?", "B -> A"),
    ("? C Wn ?\nout: D", "D -> B"),
    ("? C Wn ?\nout: ?", "A -> B"),
    ("? C Wn ?", "A -> B"),
    ("? C! W ?\nout: D", "D -> C"),
    ("? C W ?\nout: D!", ""),
    ("? C dead+W ?", "C -> A"),
  )
  request = each(Request.remove(:line(2)), :correct(Correction("line:2", "2")))
  expect moves_in("? ? 1 ?\n{wicket}", request) == moved
}

test "if the earlier replay would be refused, just the wickets with no name are left out" {
  lines = "? A W ?\n? ? W ?\n? D W ?\n? ? Wn ?\nout: C"
  expect moves_in(lines, :remove(:line(2))) == "D -> C, C -> B"
}

test "a corrected wicket goes by its old result" {
  expect moves_in("? C W ?", :correct(Correction("line:2", "Wn"))) == "C -> B"
  expect moves_in("? C Wn ?", :correct(Correction("line:2", "W"))) == "B -> A"
  expect moves_in(each("? C . ?", "? C . ?\nout: C"), :correct(Correction("line:2", "W"))) == ""
}
