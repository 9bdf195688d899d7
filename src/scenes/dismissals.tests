// Out lines, and how they fit their deliveries after a correction.
import server/scenarios { CommandResult, read_file, run_command, write_file }
import ./setup { refused, with_book }

const run_out = """
  batters: Asha, Ben, Cal
  0.1 Asha 2 2/0
  0.2 Asha 4 6/0
  0.3 Asha 2+Wn 8/1
  out: Ben!, run out (Patel, Jones)
  0.4 Asha 6 14/1

  """

test "a batter who was seen dismissed is still out after a correction" with scenarios {
  report = """
    Corrected line 2: 2 -> 1
    Rewritten:
      line 2: score 2/0 -> 1/0
      line 3: batter Asha -> Ben, score 6/0 -> 5/0
      line 4: score 8/1 -> 7/1
      line 6: score 14/1 -> 13/1
    Contradictions:
      line 5: you saw dismissed batter Ben, but the replay has Asha
    Asha 9 + Ben 4 + Cal 0 + extras 0 = 13/1

    """
  scorecard = """
    Asha: 9 off 3 (0x4, 1x6), not out
    Ben: 4 off 1 (1x4, 0x6), run out (Patel, Jones)
    Cal: 0 off 0 (0x4, 0x6), not out
    Extras: 0 (b 0, lb 0, wd 0, nb 0, p 0)
    Total: 13/1 in 0.4 overs
    Wicket 1: Ben, at 7 on 0.3
    Contradictions:
      line 5: you saw dismissed batter Ben, but the replay has Asha

    """
  with_book(run_out, () => {
    expect run_command("correct book 0.1 1") == CommandResult { exit_code: 1, stdout: report }
    expect run_command("card book") == CommandResult { exit_code: 1, stdout: scorecard }
  })
}

test "a correction can make two certain names fit" with scenarios {
  typed = """
    batters: Asha, Ben, Cal
    0.1 Asha! W 0/1
    # backing up too far
    out: Ben!, run out
    0.2 Cal 4 4/1

    """
  report = """
    Corrected line 2: W -> Wn
    Rewritten:
      line 5: batter Cal -> Asha
    Asha 4 + Ben 0 + Cal 0 + extras 0 = 4/1

    """
  with_book(typed, () => {
    expect run_command("replay book")
      == refused("book:4: you saw Asha face the ball, so Ben can't be out by its W")
    expect run_command("correct book 0.1 Wn") == CommandResult { stdout: report }
  })
}

test "an out line is judged after the correction" with scenarios {
  typed =
    "batters: Asha, Ben, Cal\n0.1 Asha 1 1/0\n0.2 Ben W 1/1\nout: Ben, lbw b Jones\n0.3 Cal . 1/1\n"
  with_book(typed, () => {
    expect run_command("correct book 0.2 .")
      == refused("book:4: an out line for a delivery that has no wicket")
    expect read_file("book") == typed

    write_file("book", typed.replace("W", "."))
    expect run_command("replay book").exit_code == 2
    expect run_command("correct book 0.2 W").exit_code == 0
    expect read_file("book") == typed
  })
}
