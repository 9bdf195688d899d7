import ./outcome as outcomes

// Plays results such as "1 wd W" with a team of four.
fn after(results: Str) -> Innings {
  var innings = Innings(["Asha", "Ben", "Cal", "Dev"])
  for result in results.words() {
    innings.play(outcomes.parse(result) else panic("the notation is valid"))
  }

  innings
}

// The striker, the non-striker and then those who are waiting.
fn Innings.places(self) -> Text { ([@striker, @non_striker] + @waiting).join(" ") }

test "odd runs swap the batters" {
  expect after(each("1", "3", "1b", "2wd", "nb+1")).places() == "Ben Asha Cal Dev"
  expect after(each(".", "2", "4", "wd", "nb", "5p", "1 1")).places() == "Asha Ben Cal Dev"
}

test "the end of an over swaps the batters" {
  expect after(". . . . . .").striker == "Ben"
  expect after(". . . . . 1").striker == "Asha"
  expect after(". . . . . .").over.next_ball() == "1.1"
}

test "wides and no-balls don't count toward the six" {
  expect after(". . . wd . nb .").striker == "Asha"
  expect after(". . . wd . nb .").over.next_ball() == "0.6"
  expect after(". . . . . . wd").striker == "Ben"
}

test "what happens between balls doesn't count toward the six, or end an over" {
  between = each("5p", "R", "Rn", "5p+R")
  expect after(". . . . . {between} {between}").over.next_ball() == "0.6"
  expect after(". . . . . . {between}").over.next_ball() == "1.1"
}

test "nobody changes ends between balls, and a new batter takes the same end" {
  expect after(". . . . . 5p").places() == "Asha Ben Cal Dev"
  expect after(". . . . . R").places() == "Cal Ben Dev Asha"
  expect after(". . . . . . 5p").places() == "Ben Asha Cal Dev"
  expect after(". . . . . . R").places() == "Cal Asha Dev Ben"
  expect after(". . . . . . Rn").places() == "Ben Cal Dev Asha"
}

test "runs go to the batter who faced the ball, or else to extras" {
  innings = after("1 nb+4 2lb 3wd 5p W")
  expect (innings.runs_of("Asha"), innings.runs_of("Ben"), innings.extras) == (1, 4, 11)
  expect innings.score() == "16/1"
}

test "a new batter takes the end that's free" {
  expect after("W").places() == "Cal Ben Dev"
  expect after("Wn").places() == "Asha Cal Dev"
  expect after(each("W+x", "1+W")).places() == "Ben Cal Dev"
  expect after("1+Wn").places() == "Cal Asha Dev"
  expect after(". . . . . W").places() == "Ben Cal Dev"
}

test "a batter who retires isn't out, and may come back last" {
  expect after("R").places() == "Cal Ben Dev Asha"
  expect after("Rn").places() == "Asha Cal Dev Ben"
  expect after("R").score() == "0/0"
  expect after("R W W").places() == "Asha Ben"
  expect after("W W R").places() == "Dev Ben"
}

test "the side is all out when a wicket falls and nobody is waiting" {
  expect not after("W W").is_all_out
  expect after("W W W").is_all_out
}

test "a batter who's given the strike trades places with the striker" {
  (batter, places) = each(
    ("Cal", "Cal Ben Dev"),
    ("Ben", "Ben Cal Dev"),
    ("Dev", "Dev Ben Cal"),
    ("Asha", "Asha Ben Dev"),
  )
  var innings = after("W")
  innings.give_strike(batter)
  expect innings.places() == places
}

test "whoever a waiting batter displaces is next in" {
  var innings = after("R")
  innings.give_strike("Asha")
  expect innings.places() == "Asha Ben Cal Dev"
  innings.trade_for_wicket("Dev", Outcome { departure: :non_striker_out })
  expect innings.places() == "Asha Dev Ben Cal"
}
