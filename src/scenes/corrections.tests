// Correcting a result, and carrying that through the book.
import server/scenarios { CommandResult, read_file, run_command }
import ./setup { one_over, refused, with_book }

test "correcting a two to a single rewrites the later names and scores" with scenarios {
  report = """
    Corrected line 2: 2 -> 1
    Rewritten:
      line 2: score 2/0 -> 1/0
      line 3: batter Asha -> Ben, score 6/0 -> 5/0
      line 4: batter Asha -> Ben, score 6/0 -> 5/0
      line 5: score 7/0 -> 6/0
      line 6: score 7/0 -> 6/0
      line 7: score 7/0 -> 6/0
      line 8: score 9/0 -> 8/0
    Contradictions:
      line 5: you saw batter Asha, but the replay has Ben
    Asha 4 + Ben 4 + extras 0 = 8/0

    """
  corrected = """
    batters: Asha, Ben
    0.1  Asha  1  1/0  # looked tight
    0.2  Ben   4  5/0  # through the covers
    0.3  Ben   .  5/0
    0.4  Asha! 1  6/0  # I'm sure it was Asha
    0.5  Ben   .  6/0
    0.6  Ben   .  6/0
    1.1  Asha  2  8/0

    """
  with_book(one_over, () => {
    expect run_command("correct book 0.1 1") == CommandResult { exit_code: 1, stdout: report }
    expect read_file("book") == corrected
  })
}

test "a wide moves the end of the over, and correcting it back restores the book" with scenarios {
  with_book(one_over, () => {
    expect run_command("correct book 0.5 wd").exit_code == 0
    expect read_file("book") is some(text)
      and text.ends_with("0.5  Ben   wd 8/0\n0.5  Ben   .  8/0\n0.6  Ben   2  10/0\n")
    expect run_command("correct book line:6 .").exit_code == 0
    expect read_file("book") == one_over
  })
}

test "a correction that's refused changes nothing" with scenarios {
  with_book(one_over, () => {
    expect run_command("correct book 9.1 1") == refused("book: there's no ball 9.1")
    expect run_command("correct book 0.1 one")
      == refused(`"one" isn't a result, such as 4, wd, nb+2, 1lb or W`)
    expect run_command("correct book 0.6 W")
      == refused("book:8: a delivery after the last batter in the batting order is out")
    expect read_file("book") == one_over
  })
}

test "a dry run of a correction reports what the real one does" with scenarios {
  with_book(one_over, () => {
    dry = run_command("correct book 0.1 1 --dry-run")
    expect read_file("book") == one_over
    real = run_command("correct book 0.1 1")
    expect dry
      == CommandResult { exit_code: 1, stdout: real.stdout + "Dry run: the file wasn't changed.\n" }
  })
}

test "correcting a certain result is refused, and changes nothing" with scenarios {
  typed = "batters: Asha, Ben, Cal\n0.1 Asha 2 2/0\n0.2 Asha 4! 6/0\n"
  with_book(typed, () => {
    expect run_command("correct book 0.2 6")
      == refused("book:3: the result 4! is marked as certain; remove its ! to correct it")
    expect read_file("book") == typed
  })
}
