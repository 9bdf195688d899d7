// Penalties, retirements and wickets that happen between balls.
import server/scenarios { CommandResult, read_file, run_command, write_file }
import ./setup { refused, with_book }

test "a retirement between balls doesn't end the over early" with scenarios {
  typed = """
    batters: Asha, Ben, Cal
    0.1 Asha 4 4/0
    0.2 Asha R 4/0 # retired hurt
    0.2 Cal . 4/0
    0.3 Cal . 4/0
    0.4 Cal . 4/0
    0.5 Cal . 4/0
    0.6 Cal 4 8/0
    1.1 Ben 2 10/0

    """
  with_book(typed, () => {
    expect run_command("replay book")
      == CommandResult { stdout: "Asha 4 + Ben 2 + Cal 4 + extras 0 = 10/0\n" }
    expect read_file("book") == typed
  })
}

test "a penalty between balls doesn't end the over early" with scenarios {
  typed = """
    batters: Asha, Ben, Cal
    0.1 Asha 4 4/0
    0.2 Asha . 4/0
    0.3 Asha . 4/0
    0.4 Asha . 4/0
    0.5 Asha . 4/0
    ? ? 5p ? # ball tampering
    0.6 Asha 4 13/0
    1.1 Ben 2 15/0

    """
  report = """
    Rewritten:
      line 7: ball ? -> 0.6, batter ? -> Asha, score ? -> 9/0
    Asha 8 + Ben 2 + Cal 0 + extras 5 = 15/0

    """
  with_book(typed, () => {
    expect run_command("replay book") == CommandResult { stdout: report }
    expect read_file("book") == typed.replace("? ? 5p ?", "0.6 Asha 5p 9/0")
  })
}

test "a wicket between balls doesn't end the over early" with scenarios {
  typed = """
    batters: Asha, Ben, Cal
    0.1 Asha 4 4/0
    0.2 Asha Wn+dead 4/1
    out: Ben, run out backing up
    0.2 Asha . 4/1
    0.3 Asha . 4/1
    0.4 Asha . 4/1
    0.5 Asha . 4/1
    0.6 Asha 6 10/1

    """
  scorecard = """
    Asha: 10 off 6 (1x4, 1x6), not out
    Ben: 0 off 0 (0x4, 0x6), run out backing up
    Cal: 0 off 0 (0x4, 0x6), not out
    Extras: 0 (b 0, lb 0, wd 0, nb 0, p 0)
    Total: 10/1 in 1.0 overs
    Wicket 1: Ben, at 4 on 0.2

    """
  with_book(typed, () => {
    expect run_command("card book") == CommandResult { stdout: scorecard }

    write_file("book", "batters: Asha, Ben, Cal\n0.1 Asha 4 4/0\n0.2 Asha 1+W+dead 5/1\n")
    expect run_command("replay book")
      == refused(`book:3: "1+W+dead" isn't a result, such as 4, wd, nb+2, 1lb or W`)
  })
}

test "a retirement between overs has the next over's number and striker" with scenarios {
  typed = """
    batters: Asha, Ben, Cal
    0.1 Asha . 0/0
    0.2 Asha . 0/0
    0.3 Asha . 0/0
    0.4 Asha . 0/0
    0.5 Asha . 0/0
    0.6 Asha 6 6/0
    ? ? Rn 6/0 # Asha goes off between overs
    ? ? 1 7/0
    ? ? 4 11/0

    """
  report = """
    Rewritten:
      line 8: ball ? -> 1.1, batter ? -> Ben
      line 9: ball ? -> 1.1, batter ? -> Ben
      line 10: ball ? -> 1.2, batter ? -> Cal
    Asha 6 + Ben 1 + Cal 4 + extras 0 = 11/0

    """
  with_book(typed, () => {
    expect run_command("replay book") == CommandResult { stdout: report }
  })
}

test "a penalty or a retirement is on a ball only if the result has another part" with scenarios {
  typed = """
    batters: Asha, Ben, Cal
    ? Asha .+5p 5/0 # hit the helmet
    ? Asha 5P+r 10/0
    ? Cal .+Rn 10/0
    ? Cal x 10/0
    ? Asha 2 12/0

    """
  report = """
    Rewritten:
      line 2: ball ? -> 0.1
      line 3: ball ? -> 0.2
      line 4: ball ? -> 0.2
      line 5: ball ? -> 0.3
      line 6: ball ? -> 0.4
    Asha 2 + Ben 0 + Cal 0 + extras 10 = 12/0

    """
  with_book(typed, () => {
    expect run_command("replay book") == CommandResult { stdout: report }
  })
}

test "a line between balls can be corrected into a ball" with scenarios {
  typed = """
    batters: Asha, Ben, Cal
    0.1 Asha 1 1/0
    0.2 Ben 5p 6/0 # hit the helmet
    0.2 Ben . 6/0
    0.3 Ben . 6/0
    0.4 Ben . 6/0
    0.5 Ben . 6/0
    0.6 Ben! 4 10/0

    """
  report = """
    Corrected line 3: 5p -> .+5p
    Rewritten:
      line 4: ball 0.2 -> 0.3
      line 5: ball 0.3 -> 0.4
      line 6: ball 0.4 -> 0.5
      line 7: ball 0.5 -> 0.6
      line 8: ball 0.6 -> 1.1
    Contradictions:
      line 8: you saw batter Ben, but the replay has Asha
    Asha 1 + Ben 4 + Cal 0 + extras 5 = 10/0

    """
  with_book(typed, () => {
    expect run_command("correct book line:3 .+5p") == CommandResult { exit_code: 1, stdout: report }
  })
}

test "a ball can be corrected into a line between balls" with scenarios {
  typed = """
    batters: Asha, Ben, Cal
    0.1 Asha 1 1/0
    0.2 Ben 5 6/0
    0.3 Asha 4 10/0

    """
  report = """
    Corrected line 3: 5 -> 5p
    Rewritten:
      line 4: ball 0.3 -> 0.2, batter Asha -> Ben
    Asha 1 + Ben 4 + Cal 0 + extras 5 = 10/0

    """
  with_book(typed, () => {
    expect run_command("correct book 0.2 5p") == CommandResult { stdout: report }
  })
}

test "a wicket on a ball can be corrected into one between balls" with scenarios {
  typed = "batters: Asha, Ben, Cal\n0.1 Asha 4 4/0\n0.2 Asha Wn 4/1\n0.3 Asha 1 5/1\n= extras 0\n"
  report = """
    Corrected line 3: Wn -> DEAD+wn+5p!
    Rewritten:
      line 3: score 4/1 -> 9/1
      line 4: ball 0.3 -> 0.2, score 5/1 -> 10/1
      line 5: extras 0 -> 5
    Asha 5 + Ben 0 + Cal 0 + extras 5 = 10/1
    Dry run: the file wasn't changed.

    """
  with_book(typed, () => {
    expect run_command("correct book 0.2 DEAD+wn+5p! --dry-run") == CommandResult { stdout: report }
    expect read_file("book") == typed
  })
}

test "a number that's shared with a line between balls is refused" with scenarios {
  typed = "batters: Asha, Ben, Cal\n0.1 Asha 4 4/0\n0.2 Asha R 4/0\n0.2 Cal 2 6/0\n"
  with_book(typed, () => {
    expect run_command("correct book 0.2 1")
      == refused("book: more than one delivery is numbered 0.2; name line:3 or line:4 instead")
    expect read_file("book") == typed
  })
}
