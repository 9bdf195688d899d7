// Saving the file under crashes, power cuts and simultaneous runs.
import server/scenarios { check_all_or_nothing, check_concurrent }
import ./setup { one_over, with_book }

test "whatever fails, the file is the old one or the new one" with scenarios {
  with_book("batters: A, B\n? ? 1 ?\n", () => check_all_or_nothing("replay book"))
}

test "whatever fails, a correction is made in full or not at all" with scenarios {
  with_book(one_over, () => check_all_or_nothing("correct book 0.2 6"))
}

test "two corrections at once act as if one ran after the other" with scenarios {
  second = each("correct book 0.5 3", "correct book 0.2 1", "replay book --dry-run", "card book")
  with_book(one_over, () => check_concurrent("correct book 0.2 6", second))
}

test "whatever fails, a removal is made in full or not at all" with scenarios {
  with_book(one_over, () => check_all_or_nothing("remove book 0.2"))
}

test "a removal and another run at once act as if one ran after the other" with scenarios {
  second = each("remove book 0.2", "remove book 1.1", "correct book 0.5 3")
  with_book(one_over, () => check_concurrent("remove book 0.2", second))
}
