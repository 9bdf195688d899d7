import ./book as books
import ./helpers { refusal_of, short_book }
import ./report

fn card_for(short_lines: Str) -> List<Text> {
  described = report.describe_card(Card(replay.replay(short_book(short_lines))))
  described.lines().map(line => copy line)
}

// What each batter's line ends with.
fn statuses(short_lines: Str) -> Text {
  card_for(short_lines)[..4].map(line => copy (line.cut_text("), ").1 else "-")).join(", ")
}

test "nobody has batted before the first ball" {
  replayed = replay.replay(books.parse("batters: Asha, Ben"))
  expect report.describe_card(Card(replayed)) == """
    Asha: did not bat
    Ben: did not bat
    Extras: 0 (b 0, lb 0, wd 0, nb 0, p 0)
    Total: 0/0 in 0.0 overs

    """
}

test "balls faced include no-balls, but not wides or lines between balls" {
  expect card_for("nb / wd / 5p / Rn / 2lb / .+5p")[0] == "Asha: 0 off 3 (0x4, 0x6), not out"
}

test "a four or a six is exactly that many off the bat" {
  expect card_for("4 / nb+4 / 6 / 4b / 5wd / 6p / 8 / 5")[0] == "Asha: 27 off 6 (2x4, 1x6), not out"
}

test "each extra is of one kind" {
  expect card_for("nb+2b / nb+4lb / nb+1 / 3wd / wd+5p / b")[4]
    == "Extras: 19 (b 3, lb 4, wd 4, nb 3, p 5)"
}

test "a batter has batted once he's been at either end for a delivery, after its trades" {
  expect statuses(each("wd", "5p")) == "not out, not out, -, -"
  expect statuses("W") == "out, not out, -, -"
  expect statuses("W / 5p") == "out, not out, not out, -"
  expect statuses("Cal! .") == "-, not out, not out, -"
  expect statuses("Wn / out: Dev!") == "not out, -, -, out"
  expect statuses(". / Cal! .") == "not out, not out, not out, -"
}

test "a batter is retired until he's at either end for a later delivery" {
  expect statuses("R") == "retired, not out, -, -"
  expect statuses("1+Rn / .") == "not out, retired, not out, -"
  expect statuses("R / W / W") == "retired, not out, out, out"
  expect statuses("R / W / W / 5p") == "not out, not out, out, out"
  expect statuses("R / Asha! . / Cal! .") == "not out, not out, not out, -"
  expect statuses("R / Asha! R") == "retired, not out, -, -"
  expect statuses("R / Wn / out: Asha!") == "out, not out, not out, -"

  // Nobody is waiting, so Dev would bat on.
  expect statuses("W / W / R") == "out, not out, out, retired"
  expect statuses("W / W / R / .") == "out, not out, out, not out"
}

test "a dismissed batter's line ends with how, trimmed, or else with out" {
  expect statuses("W / out: ?{each("", ",", ", \t", ",\u{a0}# b Jones")}") == "out, not out, -, -"
  expect statuses("W / Wn / out: ?,\t, b  Jones! \u{2028}") == "out, , b  Jones!, not out, -"
}

test "a wicket has the team's runs after its delivery, and that delivery's number" {
  expect card_for(". / . / . / . / . / 2+Wn / wd+W")[5..]
    == ["Total: 3/2 in 1.0 overs", "Wicket 1: Ben, at 2 on 0.6", "Wicket 2: Cal, at 3 on 1.1"]
}

fn refusal(short_lines: Str) -> Text { refusal_of(() => card_for(short_lines)) }

test "there's no card if a batter is seen after he's out" {
  seen = each("Asha! .", "Asha! 5p", "Asha! W / out: Asha!")
  expect refusal("W / out: ? / . / {seen} / Asha! .") == "5: Asha was already out on line 2"
  expect refusal("W / {each("W", "Wn", "Ben! Wn")} / out: Asha!")
    == "4: Asha was already out on line 2"
  expect refusal("W / out: Dev! / Wn / out: Dev!") == "5: Dev was already out on line 2"
  expect refusal("W / Wn / Ben! . / Asha! .") == "4: Ben was already out on line 3"
}

test "a card allows a batter seen on his own wicket or after retiring, and any derived name" {
  expect refusal(each("Asha! W / out: Asha!", "W / Asha W / out: Asha", "R / Asha! ."))
    == "accepted"
}
