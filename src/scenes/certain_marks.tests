// Miscounted overs and early returns, which the scorer shows by a `!`.
import server/scenarios { CommandResult, read_file, run_command }
import ./setup { with_book }

const five_dots = """
  batters: Asha, Ben, Cal
  0.1 Asha . 0/0
  0.2 Asha . 0/0
  0.3 Asha . 0/0
  0.4 Asha . 0/0
  0.5 Asha . 0/0

  """

test "a certain number ends an over that the umpire cut short" with scenarios {
  typed = five_dots + "1.1! Ben 4 4/0\n1.2 Ben 1 5/0\n1.5! Asha 2 7/0\n1.4 Asha . 7/0\n"
  report = """
    Contradictions:
      line 7: you saw ball 1.1, but the replay has 0.6
      line 9: you saw ball 1.5, but the replay has 1.3
    Asha 2 + Ben 5 + Cal 0 + extras 0 = 7/0

    """
  with_book(typed, () => {
    expect run_command("replay book") == CommandResult { exit_code: 1, stdout: report }
    expect read_file("book") == typed
  })
}

test "a certain number gives an over a seventh legal ball" with scenarios {
  typed = five_dots + "0.6 Asha . 0/0\n0.7! Asha! nb+4 5/0\n? ? W ?\n? ? 6 ?\n"
  scorecard = """
    Asha: 4 off 8 (1x4, 0x6), out
    Ben: 6 off 1 (0x4, 1x6), not out
    Cal: 0 off 0 (0x4, 0x6), not out
    Extras: 1 (b 0, lb 0, wd 0, nb 1, p 0)
    Total: 11/1 in 1.1 overs
    Wicket 1: Asha, at 5 on 0.7
    Contradictions:
      line 8: you saw ball 0.7, but the replay has 1.1

    """
  with_book(typed, () => {
    expect run_command("card book") == CommandResult { exit_code: 1, stdout: scorecard }
  })
}

test "a certain number doesn't reach back to an unmarked wide above it" with scenarios {
  typed =
    five_dots + "0.6 Asha . 0/0\n0.7 Asha wd 1/0\n0.7! Asha 1 2/0\n0.8! Ben 4 6/0\n1.1 Asha 2 8/0\n"
  report = """
    Rewritten:
      line 8: ball 0.7 -> 1.1, batter Asha -> Ben
    Contradictions:
      line 9: you saw ball 0.7, but the replay has 1.1
      line 10: you saw ball 0.8, but the replay has 1.1
    Asha 3 + Ben 4 + Cal 0 + extras 1 = 8/0

    """
  with_book(typed, () => {
    expect run_command("replay book") == CommandResult { exit_code: 1, stdout: report }
  })
}

test "a long over that's waiting for its extra ball is whole on the card" with scenarios {
  typed = five_dots + "0.6 Asha . 0/0\n0.7! Asha wd 1/0\n"
  scorecard = """
    Asha: 0 off 6 (0x4, 0x6), not out
    Ben: 0 off 0 (0x4, 0x6), not out
    Cal: did not bat
    Extras: 1 (b 0, lb 0, wd 1, nb 0, p 0)
    Total: 1/0 in 1.0 overs
    Contradictions:
      line 8: you saw ball 0.7, but the replay has 1.1

    """
  with_book(typed, () => {
    expect run_command("card book") == CommandResult { exit_code: 1, stdout: scorecard }
    expect read_file("book") == typed
  })
}

test "a batter who returns early doesn't cost the next one his turn" with scenarios {
  typed = """
    batters: Asha, Ben, Cal, Dev, Eve, Fay
    0.1 Asha R 0/0
    0.1 Cal W 0/1
    0.2 Asha! 4 4/1
    0.3 Asha W 4/2
    0.4 Dev 6 10/2
    0.5 Dev W 10/3
    0.6 Eve 2 12/3

    """
  report = """
    Contradictions:
      line 4: you saw batter Asha, but the replay has Dev
    Asha 4 + Ben 0 + Cal 0 + Dev 6 + Eve 2 + Fay 0 + extras 0 = 12/3

    """
  with_book(typed, () => {
    expect run_command("replay book") == CommandResult { exit_code: 1, stdout: report }
    expect read_file("book") == typed
  })
}

test "if two waiting batters are seen on a Wn, the displaced non-striker is next in"
    with scenarios {
  typed = """
    batters: Asha, Ben, Cal, Dev, Eve
    0.1 Dev! Wn 0/1
    out: Eve!
    0.2 Dev W 0/2
    0.3 Asha 1 1/2
    0.4 Ben 4 5/2

    """
  report = """
    Contradictions:
      line 2: you saw batter Dev, but the replay has Asha
      line 3: you saw dismissed batter Eve, but the replay has Ben
    Asha 1 + Ben 4 + Cal 0 + Dev 0 + Eve 0 + extras 0 = 5/2

    """
  with_book(typed, () => {
    expect run_command("replay book") == CommandResult { exit_code: 1, stdout: report }
  })
}
