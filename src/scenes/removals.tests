// Removing a delivery.
import server/scenarios { CommandResult, read_file, run_command, start_command }
import ./setup { refused, with_book }

test "a ball that was typed twice is removed" with scenarios {
  typed = """
    batters: Asha, Ben, Cal
    0.1 Asha 1 1/0
    0.2 Ben 1 2/0
    0.3 Asha 4 6/0 # through the covers

    = Asha 5
    = total 6/0

    """
  totals = "Asha 1 + Ben 4 + Cal 0 + extras 0 = 5/0\n"
  report = """
    Removed line 3: 1
      0.2 Ben 1 2/0
    Rewritten:
      line 3: ball 0.3 -> 0.2, batter Asha -> Ben, score 6/0 -> 5/0
      line 5: Asha's runs 5 -> 1
      line 6: total 6/0 -> 5/0

    """
  saved = """
    batters: Asha, Ben, Cal
    0.1 Asha 1 1/0
    0.2 Ben  4 5/0 # through the covers

    = Asha 1
    = total 5/0

    """
  with_book(typed, () => {
    expect run_command("remove book 0.2") == CommandResult { stdout: report + totals }
    expect read_file("book") == saved
    expect run_command("replay book") == CommandResult { stdout: totals }
  })
}

const skier = "batters: Asha, Ben, Cal\n0.1 Asha W 0/1\n0.1  Asha W 0/1 # a skier\r\n# drinks\n"
  + "out: Asha, c Patel b Jones # diving\n"

const skier_removed = """
  Removed line 3: W, with its out line
    0.1  Asha W 0/1 # a skier
    out: Asha, c Patel b Jones # diving

  """

test "a removal quotes the lines that it deletes, in a dry run too" with scenarios {
  report = skier_removed + "Asha 0 + Ben 0 + Cal 0 + extras 0 = 0/1\n"
  with_book(skier, () => {
    expect run_command("remove book line:3 --dry-run")
      == CommandResult { stdout: report + "Dry run: the file wasn't changed.\n" }
    expect run_command("remove book line:3") == CommandResult { stdout: report }
  })
}

test "a removal moves the end of the over, and so a wicket" with scenarios {
  typed = """
    batters: Asha, Ben, Cal, Dev
    0.1 Asha . 0/0
    0.2 Asha . 0/0
    0.3 Asha . 0/0
    0.4 Asha . 0/0
    0.5 Asha . 0/0
    0.6 Asha 4 4/0
    1.1 Ben W 4/1
    out: Ben, b Jones
    1.2 Cal 2 6/1

    """
  report = """
    Removed line 4: .
      0.3 Asha . 0/0
    Rewritten:
      line 4: ball 0.4 -> 0.3
      line 5: ball 0.5 -> 0.4
      line 6: ball 0.6 -> 0.5
      line 7: ball 1.1 -> 0.6, batter Ben -> Asha
      line 8: dismissed batter Ben -> Asha
      line 9: ball 1.2 -> 1.1, batter Cal -> Ben
    Wickets moved:
      line 7: Ben -> Asha
    Asha 4 + Ben 2 + Cal 0 + Dev 0 + extras 0 = 6/1

    """
  with_book(typed, () => {
    expect run_command("remove book 0.3") == CommandResult { stdout: report }
    expect run_command("card book").stdout.starts_with("Asha: 4 off 6 (1x4, 0x6), b Jones\n")
  })
}

test "a removed wicket takes its out line, and isn't listed as moved" with scenarios {
  typed = """
    batters: Asha, Ben, Cal, Dev
    0.1 Asha W 0/1
    = total 0/1
    out: Asha
    0.2 Cal 4 4/1
    0.3 Cal W 4/2

    """
  report = """
    Removed line 2: W, with its out line
      0.1 Asha W 0/1
      out: Asha
    Rewritten:
      line 2: total 0/1 -> 0/0
      line 3: ball 0.2 -> 0.1, batter Cal -> Asha, score 4/1 -> 4/0
      line 4: ball 0.3 -> 0.2, batter Cal -> Asha, score 4/2 -> 4/1
    Wickets moved:
      line 4: Cal -> Asha
    Asha 4 + Ben 0 + Cal 0 + Dev 0 + extras 0 = 4/1

    """
  with_book(typed, () => {
    expect run_command("remove book 0.1") == CommandResult { stdout: report }
  })
}

test "a removed wicket takes all its out lines, and a later one moves" with scenarios {
  typed = """
    batters: Asha, Ben, Cal, Dev, Eve
    0.1 Asha W 0/1
    out: Asha, b Jones
    out: Asha # again
    ? ? W ?
    0.3 Dev W 0/3

    """
  report = """
    Removed line 2: W, with its out line
      0.1 Asha W 0/1
      out: Asha, b Jones
      out: Asha # again
    Rewritten:
      line 2: ball ? -> 0.1, batter ? -> Asha, score ? -> 0/1
      line 3: ball 0.3 -> 0.2, batter Dev -> Cal, score 0/3 -> 0/2
    Wickets moved:
      line 3: Dev -> Cal
    Asha 0 + Ben 0 + Cal 0 + Dev 0 + Eve 0 + extras 0 = 0/2

    """
  with_book(typed, () => {
    expect run_command("remove book 0.1") == CommandResult { stdout: report }
  })
}

test "a wide is removed by its line, and a dry run has the new line numbers" with scenarios {
  typed = "batters: Asha, Ben, Cal\n0.1 Asha 2 2/0\n0.2 Asha wd 3/0\n0.2 Asha W 3/1\n= total 3/1!\n"
  report = """
    Removed line 3: wd
      0.2 Asha wd 3/0
    Rewritten:
      line 3: score 3/1 -> 2/1
    Contradictions:
      line 4: you saw total 3/1, but the replay has 2/1
    Asha 2 + Ben 0 + Cal 0 + extras 0 = 2/1

    """
  with_book(typed, () => {
    expect run_command("remove book 0.2")
      == refused("book: more than one delivery is numbered 0.2; name line:3 or line:4 instead")
    expect run_command("remove book line:three") == refused(`"three" isn't a line's number`)
    expect run_command("remove book line:3 --dry-run")
      == CommandResult { exit_code: 1, stdout: report + "Dry run: the file wasn't changed.\n" }
    expect read_file("book") == typed
    expect run_command("remove book line:3") == CommandResult { exit_code: 1, stdout: report }
  })
}

test "a removal can mend a book that's refused" with scenarios {
  typed = "batters: Asha, Ben, Cal\n0.1 Asha W 0/1\n0.1 Asha W 0/1\n0.2 Cal 4 4/1\n"
  totals = "Asha 0 + Ben 0 + Cal 4 + extras 0 = 4/1\n"
  number = each(2, 3)
  with_book(typed, () => {
    expect run_command("replay book").exit_code == 2
    expect run_command("remove book line:{number}")
      == CommandResult { stdout: "Removed line {number}: W\n  0.1 Asha W 0/1\n" + totals }
  })
}

test "a refused removal names a line as it still stands" with scenarios {
  (lines, refusal) = each(
    (
      "0.1 Asha 1 1/0\n0.2 Ben 1 2/0\n0.3 Asha 4 6/0\nout: Asha\n",
      "5: an out line for a delivery that has no wicket",
    ),
    ("out: Asha\n0.1 Asha 1 1/0\n", "2: an out line needs a delivery above it"),
    (
      "0.1 Asha W 0/1\n\nout: Asha\n? ? W ?\n? ? W ?\n? ? 1 ?\n",
      "7: a delivery after the last batter in the batting order is out",
    ),
    (
      "0.1 Asha 4! 4/0\n",
      "2: the result 4! is marked as certain; take off its ! to remove the ball",
    ),
    (
      "0.1 Asha W 0/1\nout: Asha!, b Jones\n0.2 Cal 4 4/1\n",
      "3: the dismissed batter Asha! is marked as certain; take off its ! to remove the ball",
    ),
  )
  typed = "batters: Asha, Ben, Cal\n" + lines
  with_book(typed, () => {
    expect run_command(each("remove book 0.1", "remove book 0.1 -n")) == refused("book:{refusal}")
    expect read_file("book") == typed
  })
}

test "if a removal's report is lost, the deleted lines go to standard error" with scenarios {
  with_book(skier, () => {
    process = start_command("remove book line:3")
    process.close_output()
    expect process.wait_for_exit(1m) == 3
    expect process.stderr().ends_with(skier_removed)
  })
}
