const original = """
  batters: Asha, Ben
  0.1 Asha 2   2/0 # scampered
  0.2 Asha wd  3/0
  0.2 Asha 4!  7/0
  """

// Returns the corrected text, or why the correction was refused.
fn attempt(place: Str, result: Str) -> Text {
  var scorebook = book.parse(original)
  _ = Correction(place, result).apply(edit scorebook) catch problem { return problem.message }
  scorebook.typed()
}

test "a correction replaces only the result" {
  expect attempt(each("0.1", "line:2"), "1lb") == original.replace("2   2/0", "1lb 2/0")
  expect attempt("line:3", "nb") == original.replace("wd", "nb")
}

test "a corrected result may be marked as certain" {
  expect attempt("0.1", "1!") == original.replace("2   2/0", "1!  2/0")
}

test "a certain result isn't replaced" {
  expect attempt("line:4", "6") == "the result 4! is marked as certain; remove its ! to correct it"
}

test "a correction has to name exactly one delivery" {
  expect attempt("0.2", "1")
    == "more than one delivery is numbered 0.2; name line:3 or line:4 instead"
  expect attempt("0.3", "1") == "there's no ball 0.3"
  expect attempt("line:two", "1") == `"two" isn't a line's number`
  number = each(-1, 0, 1, 5, Int.max_value())
  expect attempt("line:{number}", "1") == "there's no delivery on line {number}"
}

test "a correction to something that isn't a result is refused" {
  result = each("", "single", "1 # a remark", " 1", "1!!")
  expect attempt("0.1", result) == "\"{result}\" isn't a result, such as 4, wd, nb+2, 1lb or W"
}
