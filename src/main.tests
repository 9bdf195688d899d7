// Plain replays, and what all the commands have in common: the command line, the file and the
// output. The other tests that run the real main are in scenes/, by subject.
import server/scenarios { CommandResult, read_file, run_command, start_command, write_file }
import ./scenes/setup { refused, with_book }

const sketch = """
  batters: Asha, Ben
  ?    ?     1   ?    # off the mark
  0.2  Asha! wd  2/0
  0.2  Ben   4   7/0

  """

const sketch_replayed = """
  batters: Asha, Ben
  0.1  Asha  1   1/0  # off the mark
  0.2  Asha! wd  2/0
  0.2  Asha  4   6/0

  """

const sketch_report = """
  Rewritten:
    line 2: ball ? -> 0.1, batter ? -> Asha, score ? -> 1/0
    line 4: batter Ben -> Asha, score 7/0 -> 6/0
  Contradictions:
    line 3: you saw batter Asha, but the replay has Ben
  Asha 5 + Ben 0 + extras 1 = 6/0

  """

test "a replay rewrites the file and reports its contradictions" with scenarios {
  with_book(sketch, () => {
    expect run_command("replay book") == CommandResult { exit_code: 1, stdout: sketch_report }
    expect read_file("book") == sketch_replayed
  })
}

test "a book that agrees with its replay gets just its totals" with scenarios {
  with_book("batters: A, B\n0.1 A! 4 4/0!", () => {
    expect run_command("replay book") == CommandResult { stdout: "A 4 + B 0 + extras 0 = 4/0\n" }
    expect read_file("book") == "batters: A, B\n0.1 A! 4 4/0!"
  })
}

test "a contradicted total is kept and reported, with exit code 1" with scenarios {
  typed = "batters: A, B\n0.1 A 4 4/0\n= total 8/1!\n"
  report = """
    Contradictions:
      line 3: you saw total 8/1, but the replay has 4/0
    A 4 + B 0 + extras 0 = 4/0

    """
  with_book(typed, () => {
    expect run_command("replay book") == CommandResult { exit_code: 1, stdout: report }
    expect read_file("book") == typed
  })
}

test "a dry run leaves the file alone" with scenarios {
  with_book(sketch, () => {
    expect run_command(each("replay book --dry-run", "-n replay book")) == CommandResult {
      exit_code: 1,
      stdout: sketch_report + "Dry run: the file wasn't changed.\n",
    }

    expect read_file("book") == sketch
  })
}

test "a wrong command line is refused" with scenarios {
  with_book(sketch, () => {
    expect run_command(
      each("correct book 0.2", "remove book", "replay book --dry", "book")
    ).exit_code == 2
    expect read_file("book") == sketch
  })
}

test "a file that can't be used is refused and left alone" with scenarios {
  mistyped = sketch + "0.3 Bob 1 7/0\n"
  with_book(mistyped, () => {
    replay = each("replay", "replay --dry-run", "card")
    expect run_command("{replay} book") == refused(`book:5: "Bob" isn't in the batting order`)
    expect read_file("book") == mistyped

    expect run_command("{replay} lost") == refused("lost: no such file or folder")
    expect read_file("lost") is none

    write_file("latin", [u8(0xeb)])
    expect run_command("{replay} latin") == refused("latin: isn't UTF-8 text")
  })
}

test "a delivery that a stray line break hides in a comment stops the run" with scenarios {
  typed = "batters: A, B\n0.1 A 2 2/0 # tight\r0.2 A 3 5/0\n0.3 B 1 6/0\n= total 6/0\n"
  with_book(typed, () => {
    expect run_command("correct book 0.1 4")
      == refused("book:2: has a line break that isn't LF or CR LF; delete it and type it again")
    expect read_file("book") == typed
  })
}

test "a report that nobody reads has its own exit code" with scenarios {
  with_book(sketch, () => {
    process = start_command("replay book")
    process.close_output()
    expect process.wait_for_exit(1m) == 3
    expect read_file("book") == sketch_replayed
  })
}

test "a card that nobody reads has a lost report's exit code" with scenarios {
  with_book(sketch, () => {
    process = start_command("card book")
    process.close_output()
    expect process.wait_for_exit(1m) == 3
    expect read_file("book") == sketch
  })
}
