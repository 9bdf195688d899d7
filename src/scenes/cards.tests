// Printing the scorecard.
import server/scenarios { CommandResult, read_file, run_command, write_file }
import ./setup { refused, with_book }

test "a card has each batter, the extras, the total and the wickets" with scenarios {
  typed = """
    batters: Asha, Ben, Cal
    0.1 Asha 2 2/0
    0.2 Asha 4 6/0
    0.3 Asha wd 7/0
    0.3 Asha! 1 8/0
    0.4 Ben W 8/1
    out: Ben, c Patel b Jones # a skier

    """
  scorecard = """
    Asha: 7 off 3 (1x4, 0x6), not out
    Ben: 0 off 1 (0x4, 0x6), c Patel b Jones
    Cal: did not bat
    Extras: 1 (b 0, lb 0, wd 1, nb 0, p 0)
    Total: 8/1 in 0.4 overs
    Wicket 1: Ben, at 8 on 0.4

    """
  with_book(typed, () => {
    expect run_command("card book") == CommandResult { stdout: scorecard }
  })
}

test "a card never writes, lists no rewrites and ignores --dry-run" with scenarios {
  typed = """
    batters: Asha, J Smith, Cal, Dev, Eve, Fay
    ? ? nb+4 ?
    ? ? nb+2b ?
    ? ? 3wd ?
    ? ? lb ?
    ? ? 5p ?
    ? ? 6 ?
    ? ? Rn ?
    ? ? wd+W ?
    out: ?,  st Patel b Jones  # quick hands
    ? ? 5 ?
    ? ? . ?
    ? ? . ?
    ? ? W ?

    """
  scorecard = """
    Asha: 4 off 3 (1x4, 0x6), retired
    J Smith: 6 off 1 (0x4, 1x6), st Patel b Jones
    Cal: 0 off 3 (0x4, 0x6), out
    Dev: 5 off 1 (0x4, 0x6), not out
    Eve: did not bat
    Fay: did not bat
    Extras: 14 (b 2, lb 1, wd 4, nb 2, p 5)
    Total: 29/2 in 1.0 overs
    Wicket 1: J Smith, at 24 on 0.3
    Wicket 2: Cal, at 29 on 0.6

    """
  with_book(typed, () => {
    expect run_command(each("card book", "card book --dry-run"))
      == CommandResult { stdout: scorecard }
    expect read_file("book") == typed
  })
}

test "a card has the replay's figures, even against certain ones" with scenarios {
  scorecard = """
    A: 1 off 1 (0x4, 0x6), out
    B: 0 off 0 (0x4, 0x6), not out
    Extras: 0 (b 0, lb 0, wd 0, nb 0, p 0)
    Total: 1/1 in 0.1 overs
    Wicket 1: A, at 1 on 0.1
    Contradictions:
      line 2: you saw ball 3.2, but the replay has 0.1
      line 2: you saw score 9/1, but the replay has 1/1
      line 3: you saw A's runs 9, but the replay has 1

    """
  with_book("batters: A, B\n3.2! B 1+W 9/1!\n= A 9!\n", () => {
    expect run_command("card book") == CommandResult { exit_code: 1, stdout: scorecard }
  })
}

test "only a card is refused for a batter who's seen after he's out" with scenarios {
  typed = """
    batters: Asha, Ben, Cal
    0.1 Asha 1 1/0
    0.2 Ben W 1/1
    out: Ben
    0.3 Cal . 1/1
    0.4 Ben! 4 5/1

    """
  with_book(typed, () => {
    expect run_command("card book") == refused("book:6: Ben was already out on line 3")
    expect run_command(each("replay book", "correct book 0.3 2")).exit_code == 1

    write_file("book", typed + "out: ?\n")
    expect run_command("card book")
      == refused("book:7: an out line for a delivery that has no wicket")
  })
}
