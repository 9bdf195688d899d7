// The report's list of wickets that a correction or a removal gives to another batter.
import server/scenarios { CommandResult, read_file, run_command, write_file }
import ./setup { with_book }

test "a correction lists the wickets that it moves" with scenarios {
  typed = """
    batters: Asha, Ben, Cal, Dev, Eve
    0.1 Asha 2 2/0
    0.2 Asha W 2/1
    out: Asha, b Jones
    0.3 Cal W 2/2
    0.4 Dev 1+Wn 3/3
    = total 3/3!

    """
  report = """
    Corrected line 2: 2 -> 1
    Rewritten:
      line 2: score 2/0 -> 1/0
      line 3: batter Asha -> Ben, score 2/1 -> 1/1
      line 4: dismissed batter Asha -> Ben
      line 5: score 2/2 -> 1/2
      line 6: score 3/3 -> 2/3
    Wickets moved:
      line 3: Asha -> Ben
      line 6: Ben -> Asha
    Contradictions:
      line 7: you saw total 3/3, but the replay has 2/3
    Asha 1 + Ben 0 + Cal 0 + Dev 1 + Eve 0 + extras 0 = 2/3

    """
  with_book(typed, () => {
    expect run_command("correct book 0.1 1") == CommandResult { exit_code: 1, stdout: report }
    expect read_file("book") is some(text) and text.contains("\nout: Ben, b Jones\n")
  })
}

test "a wicket that stays with the batter whom the file named hasn't moved" with scenarios {
  report = """
    Corrected line 2: W -> Wn
    Rewritten:
      line 2: batter Ben -> Asha
    Asha 0 + Ben 0 + extras 0 = 0/1

    """
  with_book("batters: Asha, Ben\n0.1 Ben W 0/1\nout: Ben\n", () => {
    expect run_command("correct book 0.1 Wn") == CommandResult { stdout: report }
  })
}

test "a wicket with no name isn't listed if the uncorrected book would be refused" with scenarios {
  (typed, result) = each(
    ("batters: A, B, C\n? ? W ?\n? ? W ?\n? ? W ?\n", "1"),
    ("batters: A, B, C\n? ? . ?\nout: ?\n? ? W ?\n", "W"),
  )
  with_book(typed, () => {
    ran = run_command("correct book line:2 {result}")
    expect ran.exit_code == 0 and not ran.stdout.contains("moved")
  })
}

test "a removal's moves go by the names in the file" with scenarios {
  singles = "batters: Asha, Ben, Cal\n0.1 Asha 1 1/0\n0.1 Asha 1 1/0\n0.2 Ben W 1/1\n"
  twos = "batters: Asha, Ben, Cal\n0.1 Asha 2 2/0\n0.1 Asha 2 2/0\n0.2 Ben W 2/1\n"
  stays = "Removed line 3: 1\n  0.1 Asha 1 1/0\nAsha 1 + Ben 0 + Cal 0 + extras 0 = 1/1\n"
  moves = """
    Removed line 3: 2
      0.1 Asha 2 2/0
    Rewritten:
      line 3: batter Ben -> Asha
    Wickets moved:
      line 3: Ben -> Asha
    Asha 2 + Ben 0 + Cal 0 + extras 0 = 2/1

    """
  with_book(singles, () => {
    expect run_command("remove book line:3") == CommandResult { stdout: stays }
    write_file("book", twos)
    expect run_command("remove book line:3") == CommandResult { stdout: moves }
  })
}

test "a correction's moves go by the names in the file, and a replay lists none" with scenarios {
  report = """
    Corrected line 2: 2 -> 4
    Rewritten:
      line 2: score 2/0 -> 4/0
      line 3: score 2/1 -> 4/1
      line 4: dismissed batter Ben -> Asha
    Wickets moved:
      line 3: Ben -> Asha
    Asha 4 + Ben 0 + Cal 0 + extras 0 = 4/1

    """
  with_book("batters: Asha, Ben, Cal\n0.1 Asha 2 2/0\n0.2 Asha W 2/1\nout: Ben, b Jones\n", () => {
    expect not run_command("replay book --dry-run").stdout.contains("moved")
    expect run_command("correct book 0.1 4") == CommandResult { stdout: report }
  })
}

test "a wicket that a correction adds hasn't moved, whomever its out line named" with scenarios {
  typed = "batters: Asha, Ben, Cal\n0.1 Asha . 0/0\nout: Ben, b Jones\n0.2 Asha 4 4/0\n"
  report = """
    Corrected line 2: . -> W
    Rewritten:
      line 2: score 0/0 -> 0/1
      line 3: dismissed batter Ben -> Asha
      line 4: batter Asha -> Cal, score 4/0 -> 4/1
    Asha 0 + Ben 0 + Cal 4 + extras 0 = 4/1

    """
  with_book(typed, () => {
    expect run_command("correct book 0.1 W") == CommandResult { stdout: report }
  })
}
