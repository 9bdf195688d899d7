// These tests run the real main on a simulated machine.
import server/scenarios {
  CommandResult, check_all_or_nothing, read_file, run_command, start_command, write_file,
}

const sketch = """
  batters: Asha, Ben
  ?    ?     1   ?    # off the mark
  0.2  Asha! wd  2/0
  0.2  Ben   4   7/0

  """

const sketch_replayed = """
  batters: Asha, Ben
  0.1  Asha  1   1/0  # off the mark
  0.2  Asha! wd  2/0
  0.2  Asha  4   6/0

  """

const sketch_report = """
  Rewritten:
    line 2: ball ? -> 0.1, batter ? -> Asha, score ? -> 1/0
    line 4: batter Ben -> Asha, score 7/0 -> 6/0
  Contradictions:
    line 3: you saw batter Asha, but the replay has Ben
  Asha 5 + Ben 0 + extras 1 = 6/0

  """

// Runs a test's commands on a machine where the file `book` holds this text.
fn with_book(text: Str, scene: fn()) {
  scenarios.run(main, autostart: false, files: [("book", text)], scene)
}

fn refused(message: Str) -> CommandResult {
  CommandResult { exit_code: 2, stderr: "scorebook: {message}\n" }
}

test "a replay rewrites the file and reports its contradictions" with scenarios {
  with_book(sketch, () => {
    expect run_command("replay book") == CommandResult { exit_code: 1, stdout: sketch_report }
    expect read_file("book") == sketch_replayed
  })
}

test "a book that agrees with its replay gets just its totals" with scenarios {
  with_book("batters: A, B\n0.1 A! 4 4/0!", () => {
    expect run_command("replay book") == CommandResult { stdout: "A 4 + B 0 + extras 0 = 4/0\n" }
    expect read_file("book") == "batters: A, B\n0.1 A! 4 4/0!"
  })
}

test "a dry run leaves the file alone" with scenarios {
  with_book(sketch, () => {
    expect run_command(each("replay book --dry-run", "-n replay book")) == CommandResult {
      exit_code: 1,
      stdout: sketch_report + "Dry run: the file wasn't changed.\n",
    }

    expect read_file("book") == sketch
  })
}

test "a file that can't be used is refused and left alone" with scenarios {
  mistyped = sketch + "0.3 Bob 1 7/0\n"
  with_book(mistyped, () => {
    replay = each("replay", "replay --dry-run")
    expect run_command("{replay} book") == refused(`book:5: "Bob" isn't in the batting order`)
    expect read_file("book") == mistyped

    expect run_command("{replay} lost") == refused("lost: no such file or folder")
    expect read_file("lost") is none

    write_file("latin", [u8(0xeb)])
    expect run_command("{replay} latin") == refused("latin: isn't UTF-8 text")
  })
}

test "whatever fails, the file is the old one or the new one" with scenarios {
  with_book("batters: A, B\n? ? 1 ?\n", () => check_all_or_nothing("replay book"))
}

test "a report that nobody reads has its own exit code" with scenarios {
  with_book(sketch, () => {
    process = start_command("replay book")
    process.close_output()
    expect process.wait_for_exit(1m) == 3
    expect read_file("book") == sketch_replayed
  })
}
