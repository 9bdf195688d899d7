// These tests run the real main on a simulated machine.
import server/scenarios {
  CommandResult, check_all_or_nothing, check_concurrent, read_file, run_command, start_command,
  write_file,
}

const sketch = """
  batters: Asha, Ben
  ?    ?     1   ?    # off the mark
  0.2  Asha! wd  2/0
  0.2  Ben   4   7/0

  """

const sketch_replayed = """
  batters: Asha, Ben
  0.1  Asha  1   1/0  # off the mark
  0.2  Asha! wd  2/0
  0.2  Asha  4   6/0

  """

const sketch_report = """
  Rewritten:
    line 2: ball ? -> 0.1, batter ? -> Asha, score ? -> 1/0
    line 4: batter Ben -> Asha, score 7/0 -> 6/0
  Contradictions:
    line 3: you saw batter Asha, but the replay has Ben
  Asha 5 + Ben 0 + extras 1 = 6/0

  """

const over = """
  batters: Asha, Ben
  0.1  Asha  2  2/0  # looked tight
  0.2  Asha  4  6/0  # through the covers
  0.3  Asha  .  6/0
  0.4  Asha! 1  7/0  # I'm sure it was Asha
  0.5  Ben   .  7/0
  0.6  Ben   .  7/0
  1.1  Asha  2  9/0

  """

// Runs a test's commands on a machine where the file `book` holds this text.
fn with_book(text: Str, scene: fn()) {
  scenarios.run(main, autostart: false, files: [("book", text)], scene)
}

fn refused(message: Str) -> CommandResult {
  CommandResult { exit_code: 2, stderr: "scorebook: {message}\n" }
}

test "a replay rewrites the file and reports its contradictions" with scenarios {
  with_book(sketch, () => {
    expect run_command("replay book") == CommandResult { exit_code: 1, stdout: sketch_report }
    expect read_file("book") == sketch_replayed
  })
}

test "a book that agrees with its replay gets just its totals" with scenarios {
  with_book("batters: A, B\n0.1 A! 4 4/0!", () => {
    expect run_command("replay book") == CommandResult { stdout: "A 4 + B 0 + extras 0 = 4/0\n" }
    expect read_file("book") == "batters: A, B\n0.1 A! 4 4/0!"
  })
}

test "a contradicted total is kept and reported, with exit code 1" with scenarios {
  typed = "batters: A, B\n0.1 A 4 4/0\n= total 8/1!\n"
  report = """
    Contradictions:
      line 3: you saw total 8/1, but the replay has 4/0
    A 4 + B 0 + extras 0 = 4/0

    """
  with_book(typed, () => {
    expect run_command("replay book") == CommandResult { exit_code: 1, stdout: report }
    expect read_file("book") == typed
  })
}

test "a two was really a single" with scenarios {
  report = """
    Corrected line 2: 2 -> 1
    Rewritten:
      line 2: score 2/0 -> 1/0
      line 3: batter Asha -> Ben, score 6/0 -> 5/0
      line 4: batter Asha -> Ben, score 6/0 -> 5/0
      line 5: score 7/0 -> 6/0
      line 6: score 7/0 -> 6/0
      line 7: score 7/0 -> 6/0
      line 8: score 9/0 -> 8/0
    Contradictions:
      line 5: you saw batter Asha, but the replay has Ben
    Asha 4 + Ben 4 + extras 0 = 8/0

    """
  corrected = """
    batters: Asha, Ben
    0.1  Asha  1  1/0  # looked tight
    0.2  Ben   4  5/0  # through the covers
    0.3  Ben   .  5/0
    0.4  Asha! 1  6/0  # I'm sure it was Asha
    0.5  Ben   .  6/0
    0.6  Ben   .  6/0
    1.1  Asha  2  8/0

    """
  with_book(over, () => {
    expect run_command("correct book 0.1 1") == CommandResult { exit_code: 1, stdout: report }
    expect read_file("book") == corrected
  })
}

test "a wide moves the end of the over, and correcting it back restores the book" with scenarios {
  with_book(over, () => {
    expect run_command("correct book 0.5 wd").exit_code == 0
    expect read_file("book") is some(text)
      and text.ends_with("0.5  Ben   wd 8/0\n0.5  Ben   .  8/0\n0.6  Ben   2  10/0\n")
    expect run_command("correct book line:6 .").exit_code == 0
    expect read_file("book") == over
  })
}

test "a retirement between balls doesn't end the over early" with scenarios {
  typed = """
    batters: Asha, Ben, Cal
    0.1 Asha 4 4/0
    0.2 Asha R 4/0 # retired hurt
    0.2 Cal . 4/0
    0.3 Cal . 4/0
    0.4 Cal . 4/0
    0.5 Cal . 4/0
    0.6 Cal 4 8/0
    1.1 Ben 2 10/0

    """
  with_book(typed, () => {
    expect run_command("replay book")
      == CommandResult { stdout: "Asha 4 + Ben 2 + Cal 4 + extras 0 = 10/0\n" }
    expect read_file("book") == typed
  })
}

test "a penalty between balls doesn't end the over early" with scenarios {
  typed = """
    batters: Asha, Ben, Cal
    0.1 Asha 4 4/0
    0.2 Asha . 4/0
    0.3 Asha . 4/0
    0.4 Asha . 4/0
    0.5 Asha . 4/0
    ? ? 5p ? # ball tampering
    0.6 Asha 4 13/0
    1.1 Ben 2 15/0

    """
  report = """
    Rewritten:
      line 7: ball ? -> 0.6, batter ? -> Asha, score ? -> 9/0
    Asha 8 + Ben 2 + Cal 0 + extras 5 = 15/0

    """
  with_book(typed, () => {
    expect run_command("replay book") == CommandResult { stdout: report }
    expect read_file("book") == typed.replace("? ? 5p ?", "0.6 Asha 5p 9/0")
  })
}

test "a wicket between balls doesn't end the over early" with scenarios {
  typed = """
    batters: Asha, Ben, Cal
    0.1 Asha 4 4/0
    0.2 Asha Wn+dead 4/1
    out: Ben, run out backing up
    0.2 Asha . 4/1
    0.3 Asha . 4/1
    0.4 Asha . 4/1
    0.5 Asha . 4/1
    0.6 Asha 6 10/1

    """
  scorecard = """
    Asha: 10 off 6 (1x4, 1x6), not out
    Ben: 0 off 0 (0x4, 0x6), run out backing up
    Cal: 0 off 0 (0x4, 0x6), not out
    Extras: 0 (b 0, lb 0, wd 0, nb 0, p 0)
    Total: 10/1 in 1.0 overs
    Wicket 1: Ben, at 4 on 0.2

    """
  with_book(typed, () => {
    expect run_command("card book") == CommandResult { stdout: scorecard }

    write_file("book", "batters: Asha, Ben, Cal\n0.1 Asha 4 4/0\n0.2 Asha 1+W+dead 5/1\n")
    expect run_command("replay book")
      == refused(`book:3: "1+W+dead" isn't a result, such as 4, wd, nb+2, 1lb or W`)
  })
}

test "a retirement between overs has the next over's number and striker" with scenarios {
  typed = """
    batters: Asha, Ben, Cal
    0.1 Asha . 0/0
    0.2 Asha . 0/0
    0.3 Asha . 0/0
    0.4 Asha . 0/0
    0.5 Asha . 0/0
    0.6 Asha 6 6/0
    ? ? Rn 6/0 # Asha goes off between overs
    ? ? 1 7/0
    ? ? 4 11/0

    """
  report = """
    Rewritten:
      line 8: ball ? -> 1.1, batter ? -> Ben
      line 9: ball ? -> 1.1, batter ? -> Ben
      line 10: ball ? -> 1.2, batter ? -> Cal
    Asha 6 + Ben 1 + Cal 4 + extras 0 = 11/0

    """
  with_book(typed, () => {
    expect run_command("replay book") == CommandResult { stdout: report }
  })
}

test "a penalty or a retirement is on a ball only if the result has another part" with scenarios {
  typed = """
    batters: Asha, Ben, Cal
    ? Asha .+5p 5/0 # hit the helmet
    ? Asha 5P+r 10/0
    ? Cal .+Rn 10/0
    ? Cal x 10/0
    ? Asha 2 12/0

    """
  report = """
    Rewritten:
      line 2: ball ? -> 0.1
      line 3: ball ? -> 0.2
      line 4: ball ? -> 0.2
      line 5: ball ? -> 0.3
      line 6: ball ? -> 0.4
    Asha 2 + Ben 0 + Cal 0 + extras 10 = 12/0

    """
  with_book(typed, () => {
    expect run_command("replay book") == CommandResult { stdout: report }
  })
}

test "a line between balls can be corrected into a ball" with scenarios {
  typed = """
    batters: Asha, Ben, Cal
    0.1 Asha 1 1/0
    0.2 Ben 5p 6/0 # hit the helmet
    0.2 Ben . 6/0
    0.3 Ben . 6/0
    0.4 Ben . 6/0
    0.5 Ben . 6/0
    0.6 Ben! 4 10/0

    """
  report = """
    Corrected line 3: 5p -> .+5p
    Rewritten:
      line 4: ball 0.2 -> 0.3
      line 5: ball 0.3 -> 0.4
      line 6: ball 0.4 -> 0.5
      line 7: ball 0.5 -> 0.6
      line 8: ball 0.6 -> 1.1
    Contradictions:
      line 8: you saw batter Ben, but the replay has Asha
    Asha 1 + Ben 4 + Cal 0 + extras 5 = 10/0

    """
  with_book(typed, () => {
    expect run_command("correct book line:3 .+5p") == CommandResult { exit_code: 1, stdout: report }
  })
}

test "a ball can be corrected into a line between balls" with scenarios {
  typed = """
    batters: Asha, Ben, Cal
    0.1 Asha 1 1/0
    0.2 Ben 5 6/0
    0.3 Asha 4 10/0

    """
  report = """
    Corrected line 3: 5 -> 5p
    Rewritten:
      line 4: ball 0.3 -> 0.2, batter Asha -> Ben
    Asha 1 + Ben 4 + Cal 0 + extras 5 = 10/0

    """
  with_book(typed, () => {
    expect run_command("correct book 0.2 5p") == CommandResult { stdout: report }
  })
}

test "a number that's shared with a line between balls is refused" with scenarios {
  typed = "batters: Asha, Ben, Cal\n0.1 Asha 4 4/0\n0.2 Asha R 4/0\n0.2 Cal 2 6/0\n"
  with_book(typed, () => {
    expect run_command("correct book 0.2 1")
      == refused("book: more than one delivery is numbered 0.2; name line:3 or line:4 instead")
    expect read_file("book") == typed
  })
}

const five_dots = """
  batters: Asha, Ben, Cal
  0.1 Asha . 0/0
  0.2 Asha . 0/0
  0.3 Asha . 0/0
  0.4 Asha . 0/0
  0.5 Asha . 0/0

  """

test "a certain number ends an over that the umpire cut short" with scenarios {
  typed = five_dots + "1.1! Ben 4 4/0\n1.2 Ben 1 5/0\n1.5! Asha 2 7/0\n1.4 Asha . 7/0\n"
  report = """
    Contradictions:
      line 7: you saw ball 1.1, but the replay has 0.6
      line 9: you saw ball 1.5, but the replay has 1.3
    Asha 2 + Ben 5 + Cal 0 + extras 0 = 7/0

    """
  with_book(typed, () => {
    expect run_command("replay book") == CommandResult { exit_code: 1, stdout: report }
    expect read_file("book") == typed
  })
}

test "a certain number gives an over a seventh legal ball" with scenarios {
  typed = five_dots + "0.6 Asha . 0/0\n0.7! Asha! nb+4 5/0\n? ? W ?\n? ? 6 ?\n"
  scorecard = """
    Asha: 4 off 8 (1x4, 0x6), out
    Ben: 6 off 1 (0x4, 1x6), not out
    Cal: 0 off 0 (0x4, 0x6), not out
    Extras: 1 (b 0, lb 0, wd 0, nb 1, p 0)
    Total: 11/1 in 1.1 overs
    Wicket 1: Asha, at 5 on 0.7
    Contradictions:
      line 8: you saw ball 0.7, but the replay has 1.1

    """
  with_book(typed, () => {
    expect run_command("card book") == CommandResult { exit_code: 1, stdout: scorecard }
  })
}

test "a batter who returns early doesn't cost the next one his turn" with scenarios {
  typed = """
    batters: Asha, Ben, Cal, Dev, Eve, Fay
    0.1 Asha R 0/0
    0.1 Cal W 0/1
    0.2 Asha! 4 4/1
    0.3 Asha W 4/2
    0.4 Dev 6 10/2
    0.5 Dev W 10/3
    0.6 Eve 2 12/3

    """
  report = """
    Contradictions:
      line 4: you saw batter Asha, but the replay has Dev
    Asha 4 + Ben 0 + Cal 0 + Dev 6 + Eve 2 + Fay 0 + extras 0 = 12/3

    """
  with_book(typed, () => {
    expect run_command("replay book") == CommandResult { exit_code: 1, stdout: report }
    expect read_file("book") == typed
  })
}

test "a correction lists the wickets that it moves" with scenarios {
  typed = """
    batters: Asha, Ben, Cal, Dev, Eve
    0.1 Asha 2 2/0
    0.2 Asha W 2/1
    out: Asha, b Jones
    0.3 Cal W 2/2
    0.4 Dev 1+Wn 3/3
    = total 3/3!

    """
  report = """
    Corrected line 2: 2 -> 1
    Rewritten:
      line 2: score 2/0 -> 1/0
      line 3: batter Asha -> Ben, score 2/1 -> 1/1
      line 4: dismissed batter Asha -> Ben
      line 5: score 2/2 -> 1/2
      line 6: score 3/3 -> 2/3
    Wickets moved:
      line 3: Asha -> Ben
      line 6: Ben -> Asha
    Contradictions:
      line 7: you saw total 3/3, but the replay has 2/3
    Asha 1 + Ben 0 + Cal 0 + Dev 1 + Eve 0 + extras 0 = 2/3

    """
  with_book(typed, () => {
    expect run_command("correct book 0.1 1") == CommandResult { exit_code: 1, stdout: report }
    expect read_file("book") is some(text) and text.contains("\nout: Ben, b Jones\n")
  })
}

test "a wicket that stays with the batter whom the file named hasn't moved" with scenarios {
  report = """
    Corrected line 2: W -> Wn
    Rewritten:
      line 2: batter Ben -> Asha
    Asha 0 + Ben 0 + extras 0 = 0/1

    """
  with_book("batters: Asha, Ben\n0.1 Ben W 0/1\nout: Ben\n", () => {
    expect run_command("correct book 0.1 Wn") == CommandResult { stdout: report }
  })
}

test "a wicket with no name isn't listed if the uncorrected book would be refused" with scenarios {
  (typed, result) = each(
    ("batters: A, B, C\n? ? W ?\n? ? W ?\n? ? W ?\n", "1"),
    ("batters: A, B, C\n? ? . ?\nout: ?\n? ? W ?\n", "W"),
  )
  with_book(typed, () => {
    ran = run_command("correct book line:2 {result}")
    expect ran.exit_code == 0 and not ran.stdout.contains("moved")
  })
}

test "a removal's moves go by the names in the file" with scenarios {
  singles = "batters: Asha, Ben, Cal\n0.1 Asha 1 1/0\n0.1 Asha 1 1/0\n0.2 Ben W 1/1\n"
  twos = "batters: Asha, Ben, Cal\n0.1 Asha 2 2/0\n0.1 Asha 2 2/0\n0.2 Ben W 2/1\n"
  stays = "Removed line 3: 1\n  0.1 Asha 1 1/0\nAsha 1 + Ben 0 + Cal 0 + extras 0 = 1/1\n"
  moves = """
    Removed line 3: 2
      0.1 Asha 2 2/0
    Rewritten:
      line 3: batter Ben -> Asha
    Wickets moved:
      line 3: Ben -> Asha
    Asha 2 + Ben 0 + Cal 0 + extras 0 = 2/1

    """
  with_book(singles, () => {
    expect run_command("remove book line:3") == CommandResult { stdout: stays }
    write_file("book", twos)
    expect run_command("remove book line:3") == CommandResult { stdout: moves }
  })
}

test "so do a correction's, and a replay lists none" with scenarios {
  report = """
    Corrected line 2: 2 -> 4
    Rewritten:
      line 2: score 2/0 -> 4/0
      line 3: score 2/1 -> 4/1
      line 4: dismissed batter Ben -> Asha
    Wickets moved:
      line 3: Ben -> Asha
    Asha 4 + Ben 0 + Cal 0 + extras 0 = 4/1

    """
  with_book("batters: Asha, Ben, Cal\n0.1 Asha 2 2/0\n0.2 Asha W 2/1\nout: Ben, b Jones\n", () => {
    expect not run_command("replay book --dry-run").stdout.contains("moved")
    expect run_command("correct book 0.1 4") == CommandResult { stdout: report }
  })
}

const run_out = """
  batters: Asha, Ben, Cal
  0.1 Asha 2 2/0
  0.2 Asha 4 6/0
  0.3 Asha 2+Wn 8/1
  out: Ben!, run out (Patel, Jones)
  0.4 Asha 6 14/1

  """

test "a batter who was seen dismissed is still out after a correction" with scenarios {
  report = """
    Corrected line 2: 2 -> 1
    Rewritten:
      line 2: score 2/0 -> 1/0
      line 3: batter Asha -> Ben, score 6/0 -> 5/0
      line 4: score 8/1 -> 7/1
      line 6: score 14/1 -> 13/1
    Contradictions:
      line 5: you saw dismissed batter Ben, but the replay has Asha
    Asha 9 + Ben 4 + Cal 0 + extras 0 = 13/1

    """
  scorecard = """
    Asha: 9 off 3 (0x4, 1x6), not out
    Ben: 4 off 1 (1x4, 0x6), run out (Patel, Jones)
    Cal: 0 off 0 (0x4, 0x6), not out
    Extras: 0 (b 0, lb 0, wd 0, nb 0, p 0)
    Total: 13/1 in 0.4 overs
    Wicket 1: Ben, at 7 on 0.3
    Contradictions:
      line 5: you saw dismissed batter Ben, but the replay has Asha

    """
  with_book(run_out, () => {
    expect run_command("correct book 0.1 1") == CommandResult { exit_code: 1, stdout: report }
    expect run_command("card book") == CommandResult { exit_code: 1, stdout: scorecard }
  })
}

test "a correction can make two certain names fit" with scenarios {
  typed = """
    batters: Asha, Ben, Cal
    0.1 Asha! W 0/1
    # backing up too far
    out: Ben!, run out
    0.2 Cal 4 4/1

    """
  report = """
    Corrected line 2: W -> Wn
    Rewritten:
      line 5: batter Cal -> Asha
    Asha 4 + Ben 0 + Cal 0 + extras 0 = 4/1

    """
  with_book(typed, () => {
    expect run_command("replay book")
      == refused("book:4: you saw Asha face the ball, so Ben can't be out by its W")
    expect run_command("correct book 0.1 Wn") == CommandResult { stdout: report }
  })
}

test "an out line is judged after the correction" with scenarios {
  typed =
    "batters: Asha, Ben, Cal\n0.1 Asha 1 1/0\n0.2 Ben W 1/1\nout: Ben, lbw b Jones\n0.3 Cal . 1/1\n"
  with_book(typed, () => {
    expect run_command("correct book 0.2 .")
      == refused("book:4: an out line for a delivery that has no wicket")
    expect read_file("book") == typed

    write_file("book", typed.replace("W", "."))
    expect run_command("replay book").exit_code == 2
    expect run_command("correct book 0.2 W").exit_code == 0
    expect read_file("book") == typed
  })
}

test "a ball that was typed twice is removed" with scenarios {
  typed = """
    batters: Asha, Ben, Cal
    0.1 Asha 1 1/0
    0.2 Ben 1 2/0
    0.3 Asha 4 6/0 # through the covers

    = Asha 5
    = total 6/0

    """
  totals = "Asha 1 + Ben 4 + Cal 0 + extras 0 = 5/0\n"
  report = """
    Removed line 3: 1
      0.2 Ben 1 2/0
    Rewritten:
      line 3: ball 0.3 -> 0.2, batter Asha -> Ben, score 6/0 -> 5/0
      line 5: Asha's runs 5 -> 1
      line 6: total 6/0 -> 5/0

    """
  saved = """
    batters: Asha, Ben, Cal
    0.1 Asha 1 1/0
    0.2 Ben  4 5/0 # through the covers

    = Asha 1
    = total 5/0

    """
  with_book(typed, () => {
    expect run_command("remove book 0.2") == CommandResult { stdout: report + totals }
    expect read_file("book") == saved
    expect run_command("replay book") == CommandResult { stdout: totals }
  })
}

const skier = "batters: Asha, Ben, Cal\n0.1 Asha W 0/1\n0.1  Asha W 0/1 # a skier\r\n# drinks\n"
  + "out: Asha, c Patel b Jones # diving\n"

const skier_removed = """
  Removed line 3: W, with its out line
    0.1  Asha W 0/1 # a skier
    out: Asha, c Patel b Jones # diving

  """

test "a removal quotes the lines that it deletes, in a dry run too" with scenarios {
  report = skier_removed + "Asha 0 + Ben 0 + Cal 0 + extras 0 = 0/1\n"
  with_book(skier, () => {
    expect run_command("remove book line:3 --dry-run")
      == CommandResult { stdout: report + "Dry run: the file wasn't changed.\n" }
    expect run_command("remove book line:3") == CommandResult { stdout: report }
  })
}

test "a removal moves the end of the over, and so a wicket" with scenarios {
  typed = """
    batters: Asha, Ben, Cal, Dev
    0.1 Asha . 0/0
    0.2 Asha . 0/0
    0.3 Asha . 0/0
    0.4 Asha . 0/0
    0.5 Asha . 0/0
    0.6 Asha 4 4/0
    1.1 Ben W 4/1
    out: Ben, b Jones
    1.2 Cal 2 6/1

    """
  report = """
    Removed line 4: .
      0.3 Asha . 0/0
    Rewritten:
      line 4: ball 0.4 -> 0.3
      line 5: ball 0.5 -> 0.4
      line 6: ball 0.6 -> 0.5
      line 7: ball 1.1 -> 0.6, batter Ben -> Asha
      line 8: dismissed batter Ben -> Asha
      line 9: ball 1.2 -> 1.1, batter Cal -> Ben
    Wickets moved:
      line 7: Ben -> Asha
    Asha 4 + Ben 2 + Cal 0 + Dev 0 + extras 0 = 6/1

    """
  with_book(typed, () => {
    expect run_command("remove book 0.3") == CommandResult { stdout: report }
    expect run_command("card book").stdout.starts_with("Asha: 4 off 6 (1x4, 0x6), b Jones\n")
  })
}

test "a removed wicket takes its out line, and isn't listed as moved" with scenarios {
  typed = """
    batters: Asha, Ben, Cal, Dev
    0.1 Asha W 0/1
    = total 0/1
    out: Asha
    0.2 Cal 4 4/1
    0.3 Cal W 4/2

    """
  report = """
    Removed line 2: W, with its out line
      0.1 Asha W 0/1
      out: Asha
    Rewritten:
      line 2: total 0/1 -> 0/0
      line 3: ball 0.2 -> 0.1, batter Cal -> Asha, score 4/1 -> 4/0
      line 4: ball 0.3 -> 0.2, batter Cal -> Asha, score 4/2 -> 4/1
    Wickets moved:
      line 4: Cal -> Asha
    Asha 4 + Ben 0 + Cal 0 + Dev 0 + extras 0 = 4/1

    """
  with_book(typed, () => {
    expect run_command("remove book 0.1") == CommandResult { stdout: report }
  })
}

test "a wide is removed by its line, and a dry run has the new line numbers" with scenarios {
  typed = "batters: Asha, Ben, Cal\n0.1 Asha 2 2/0\n0.2 Asha wd 3/0\n0.2 Asha W 3/1\n= total 3/1!\n"
  report = """
    Removed line 3: wd
      0.2 Asha wd 3/0
    Rewritten:
      line 3: score 3/1 -> 2/1
    Contradictions:
      line 4: you saw total 3/1, but the replay has 2/1
    Asha 2 + Ben 0 + Cal 0 + extras 0 = 2/1

    """
  with_book(typed, () => {
    expect run_command("remove book 0.2")
      == refused("book: more than one delivery is numbered 0.2; name line:3 or line:4 instead")
    expect run_command("remove book line:three") == refused(`"three" isn't a line's number`)
    expect run_command("remove book line:3 --dry-run")
      == CommandResult { exit_code: 1, stdout: report + "Dry run: the file wasn't changed.\n" }
    expect read_file("book") == typed
    expect run_command("remove book line:3") == CommandResult { exit_code: 1, stdout: report }
  })
}

test "a removal can mend a book that's refused" with scenarios {
  typed = "batters: Asha, Ben, Cal\n0.1 Asha W 0/1\n0.1 Asha W 0/1\n0.2 Cal 4 4/1\n"
  totals = "Asha 0 + Ben 0 + Cal 4 + extras 0 = 4/1\n"
  number = each(2, 3)
  with_book(typed, () => {
    expect run_command("replay book").exit_code == 2
    expect run_command("remove book line:{number}")
      == CommandResult { stdout: "Removed line {number}: W\n  0.1 Asha W 0/1\n" + totals }
  })
}

test "a refused removal names a line as it still stands" with scenarios {
  (lines, refusal) = each(
    (
      "0.1 Asha 1 1/0\n0.2 Ben 1 2/0\n0.3 Asha 4 6/0\nout: Asha\n",
      "5: an out line for a delivery that has no wicket",
    ),
    ("out: Asha\n0.1 Asha 1 1/0\n", "2: an out line needs a delivery above it"),
    (
      "0.1 Asha W 0/1\n\nout: Asha\n? ? W ?\n? ? W ?\n? ? 1 ?\n",
      "7: a delivery after the last batter in the batting order is out",
    ),
    (
      "0.1 Asha 4! 4/0\n",
      "2: the result 4! is marked as certain; take off its ! to remove the ball",
    ),
  )
  typed = "batters: Asha, Ben, Cal\n" + lines
  with_book(typed, () => {
    expect run_command(each("remove book 0.1", "remove book 0.1 -n")) == refused("book:{refusal}")
    expect read_file("book") == typed
  })
}

test "a card" with scenarios {
  typed = """
    batters: Asha, Ben, Cal
    0.1 Asha 2 2/0
    0.2 Asha 4 6/0
    0.3 Asha wd 7/0
    0.3 Asha! 1 8/0
    0.4 Ben W 8/1
    out: Ben, c Patel b Jones # a skier

    """
  scorecard = """
    Asha: 7 off 3 (1x4, 0x6), not out
    Ben: 0 off 1 (0x4, 0x6), c Patel b Jones
    Cal: did not bat
    Extras: 1 (b 0, lb 0, wd 1, nb 0, p 0)
    Total: 8/1 in 0.4 overs
    Wicket 1: Ben, at 8 on 0.4

    """
  with_book(typed, () => {
    expect run_command("card book") == CommandResult { stdout: scorecard }
  })
}

test "a card never writes, lists no rewrites and ignores --dry-run" with scenarios {
  typed = """
    batters: Asha, J Smith, Cal, Dev, Eve, Fay
    ? ? nb+4 ?
    ? ? nb+2b ?
    ? ? 3wd ?
    ? ? lb ?
    ? ? 5p ?
    ? ? 6 ?
    ? ? Rn ?
    ? ? wd+W ?
    out: ?,  st Patel b Jones  # quick hands
    ? ? 5 ?
    ? ? . ?
    ? ? . ?
    ? ? W ?

    """
  scorecard = """
    Asha: 4 off 3 (1x4, 0x6), retired
    J Smith: 6 off 1 (0x4, 1x6), st Patel b Jones
    Cal: 0 off 3 (0x4, 0x6), out
    Dev: 5 off 1 (0x4, 0x6), not out
    Eve: did not bat
    Fay: did not bat
    Extras: 14 (b 2, lb 1, wd 4, nb 2, p 5)
    Total: 29/2 in 1.0 overs
    Wicket 1: J Smith, at 24 on 0.3
    Wicket 2: Cal, at 29 on 0.6

    """
  with_book(typed, () => {
    expect run_command(each("card book", "card book --dry-run"))
      == CommandResult { stdout: scorecard }
    expect read_file("book") == typed
  })
}

test "a card has the replay's figures, even against certain ones" with scenarios {
  scorecard = """
    A: 1 off 1 (0x4, 0x6), out
    B: 0 off 0 (0x4, 0x6), not out
    Extras: 0 (b 0, lb 0, wd 0, nb 0, p 0)
    Total: 1/1 in 0.1 overs
    Wicket 1: A, at 1 on 0.1
    Contradictions:
      line 2: you saw ball 3.2, but the replay has 0.1
      line 2: you saw score 9/1, but the replay has 1/1
      line 3: you saw A's runs 9, but the replay has 1

    """
  with_book("batters: A, B\n3.2! B 1+W 9/1!\n= A 9!\n", () => {
    expect run_command("card book") == CommandResult { exit_code: 1, stdout: scorecard }
  })
}

test "only a card is refused for a batter who's seen after he's out" with scenarios {
  typed = """
    batters: Asha, Ben, Cal
    0.1 Asha 1 1/0
    0.2 Ben W 1/1
    out: Ben
    0.3 Cal . 1/1
    0.4 Ben! 4 5/1

    """
  with_book(typed, () => {
    expect run_command("card book") == refused("book:6: Ben was already out on line 3")
    expect run_command(each("replay book", "correct book 0.3 2")).exit_code == 1

    write_file("book", typed + "out: ?\n")
    expect run_command("card book")
      == refused("book:7: an out line for a delivery that has no wicket")
  })
}

test "a correction that's refused changes nothing" with scenarios {
  with_book(over, () => {
    expect run_command("correct book 9.1 1") == refused("book: there's no ball 9.1")
    expect run_command("correct book 0.1 one")
      == refused(`"one" isn't a result, such as 4, wd, nb+2, 1lb or W`)
    expect run_command("correct book 0.6 W")
      == refused("book:8: a delivery after the last batter in the batting order is out")
    expect read_file("book") == over
  })
}

test "a dry run leaves the file alone" with scenarios {
  with_book(sketch, () => {
    expect run_command(each("replay book --dry-run", "-n replay book")) == CommandResult {
      exit_code: 1,
      stdout: sketch_report + "Dry run: the file wasn't changed.\n",
    }

    expect read_file("book") == sketch
  })
}

test "a dry run of a correction reports what the real one does" with scenarios {
  with_book(over, () => {
    dry = run_command("correct book 0.1 1 --dry-run")
    expect read_file("book") == over
    real = run_command("correct book 0.1 1")
    expect dry
      == CommandResult { exit_code: 1, stdout: real.stdout + "Dry run: the file wasn't changed.\n" }
  })
}

test "a wrong command line is refused" with scenarios {
  with_book(sketch, () => {
    expect run_command(
      each("correct book 0.2", "remove book", "replay book --dry", "book")
    ).exit_code == 2
    expect read_file("book") == sketch
  })
}

test "a file that can't be used is refused and left alone" with scenarios {
  mistyped = sketch + "0.3 Bob 1 7/0\n"
  with_book(mistyped, () => {
    replay = each("replay", "replay --dry-run", "card")
    expect run_command("{replay} book") == refused(`book:5: "Bob" isn't in the batting order`)
    expect read_file("book") == mistyped

    expect run_command("{replay} lost") == refused("lost: no such file or folder")
    expect read_file("lost") is none

    write_file("latin", [u8(0xeb)])
    expect run_command("{replay} latin") == refused("latin: isn't UTF-8 text")
  })
}

test "a delivery that a stray line break hides in a comment stops the run" with scenarios {
  typed = "batters: A, B\n0.1 A 2 2/0 # tight\r0.2 A 3 5/0\n0.3 B 1 6/0\n= total 6/0\n"
  with_book(typed, () => {
    expect run_command("correct book 0.1 4")
      == refused("book:2: has a line break that isn't LF or CR LF; delete it and type it again")
    expect read_file("book") == typed
  })
}

test "whatever fails, the file is the old one or the new one" with scenarios {
  with_book("batters: A, B\n? ? 1 ?\n", () => check_all_or_nothing("replay book"))
}

test "whatever fails, a correction is made in full or not at all" with scenarios {
  with_book(over, () => check_all_or_nothing("correct book 0.2 6"))
}

test "two corrections at once act as if one ran after the other" with scenarios {
  second = each("correct book 0.5 3", "correct book 0.2 1", "replay book --dry-run", "card book")
  with_book(over, () => check_concurrent("correct book 0.2 6", second))
}

test "whatever fails, a removal is made in full or not at all" with scenarios {
  with_book(over, () => check_all_or_nothing("remove book 0.2"))
}

test "a removal and another run at once act as if one ran after the other" with scenarios {
  second = each("remove book 0.2", "remove book 1.1", "correct book 0.5 3")
  with_book(over, () => check_concurrent("remove book 0.2", second))
}

test "a report that nobody reads has its own exit code" with scenarios {
  with_book(sketch, () => {
    process = start_command("replay book")
    process.close_output()
    expect process.wait_for_exit(1m) == 3
    expect read_file("book") == sketch_replayed
  })
}

test "so has a card that nobody reads" with scenarios {
  with_book(sketch, () => {
    process = start_command("card book")
    process.close_output()
    expect process.wait_for_exit(1m) == 3
    expect read_file("book") == sketch
  })
}

test "if a removal's report is lost, the deleted lines go to standard error" with scenarios {
  with_book(skier, () => {
    process = start_command("remove book line:3")
    process.close_output()
    expect process.wait_for_exit(1m) == 3
    expect process.stderr().ends_with(skier_removed)
  })
}
