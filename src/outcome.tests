test "each part of a result is read by itself" {
  expect parse(".") == Outcome {}
  expect parse("0") == Outcome {}
  expect parse("4") == Outcome { off_bat: 4 }
  expect parse(each("b", "1b")) == Outcome { byes: 1 }
  expect parse(each("lb", "1LB")) == Outcome { byes: 1, are_leg_byes: true }
  expect parse(each("wd", "1wd")) == Outcome { call: :wide }
  expect parse("5wd") == Outcome { call: :wide, byes: 4 }
  expect parse("nb") == Outcome { call: :no_ball }
  expect parse("5p") == Outcome { call: :between_balls, penalty: 5 }
  expect parse("x") == Outcome { crossed: true }
  expect parse("W") == Outcome { departure: :striker_out }
  expect parse("Wn") == Outcome { departure: :non_striker_out }
  expect parse("R") == Outcome { call: :between_balls, departure: :striker_retires }
  expect parse("Rn") == Outcome { call: :between_balls, departure: :non_striker_retires }
}

test "parts combine in any order" {
  expect parse(each("nb+4", "4+nb")) == Outcome { call: :no_ball, off_bat: 4 }
  expect parse("nb+2lb") == Outcome { call: :no_ball, byes: 2, are_leg_byes: true }
  expect parse("wd+W") == Outcome { call: :wide, departure: :striker_out }
  expect parse("1+Wn+x") == Outcome { off_bat: 1, crossed: true, departure: :non_striker_out }
}

test "a penalty, a retirement or both happened between balls" {
  expect parse(each("0p", "5P", "r", "RN", "5p+R", "r+5P", "Rn+5p"))?.call == :between_balls
}

test "a penalty or a retirement with any other part is a ball" {
  expect parse(each(".+5p", "0+5p", ".+R", "1+Rn", "R+x", "5p+W", "0b+R"))?.call == :legal
  expect parse("5p+wd")?.call == :wide
  expect parse("nb+R")?.call == :no_ball
}

test "dead takes no count" { expect parse(each("W+0dead", "W+2dead")) is none }

test "what isn't a result is refused" {
  expect parse(each("", "+", "1+", "-1", "1.5", "two", "p", "2W", "2x", "1.", "0wd", "é")) is none
}

test "parts that can't happen on one ball are refused" {
  expect parse(each("1+2", "1+1b", "wd+1", "wd+1b", "wd+nb", "W+Wn", "x+x", "5p+5p")) is none
}

// Scorers disagree on whether `2nb` includes the no-ball's own run, and on who gets the rest.
test "a no-ball takes no count" { expect parse("2nb") is none }

test "a count in a result is at most 4,294,967,295" {
  expect parse("4294967295") == Outcome { off_bat: 4_294_967_295 }
  expect parse(each("4294967296", "99999999999999999999b")) is none
}

test "a result decides the extras, and whether the batters change ends" {
  (notation, extras, changes_ends) = each(
    ("1", 0, true),
    ("2", 0, false),
    ("3lb", 3, true),
    ("wd", 1, false),
    ("2wd", 2, true),
    ("5wd", 5, false),
    ("nb", 1, false),
    ("nb+1", 1, true),
    ("nb+1b", 2, true),
    ("5p", 5, false),
    ("1+x", 0, false),
    ("2+x", 0, true),
  )
  outcome = parse(notation) else panic("the notation is valid")
  expect (outcome.extras(), outcome.changes_ends()) == (extras, changes_ends)
}

// README.md's table, with what each part takes up: the Call, Runs, Penalty, crossing or Departure.
// `meaning` is what the part means on a ball that was bowled.
table Part        | typed: Str | takes: Str | meaning: Outcome {
  dot             | "."        | "R"        | Outcome {}
  nought          | "0"        | "R"        | Outcome {}
  three           | "3"        | "R"        | Outcome { off_bat: 3 }
  bye             | "B"        | "R"        | Outcome { byes: 1 }
  leg_byes        | "12lb"     | "R"        | Outcome { byes: 12, are_leg_byes: true }
  wide            | "wd"       | "CR"       | Outcome { call: :wide }
  wides           | "3Wd"      | "CR"       | Outcome { call: :wide, byes: 2 }
  no_ball         | "NB"       | "C"        | Outcome { call: :no_ball }
  penalty         | "5p"       | "P"        | Outcome { penalty: 5 }
  crossing        | "x"        | "X"        | Outcome { crossed: true }
  out             | "W"        | "D"        | Outcome { departure: :striker_out }
  partner_out     | "wn"       | "D"        | Outcome { departure: :non_striker_out }
  retires         | "r"        | "D"        | Outcome { departure: :striker_retires }
  partner_retires | "Rn"       | "D"        | Outcome { departure: :non_striker_retires }
  dead            | "Dead"     | "CRX"      | Outcome { call: :between_balls }
}

fn combined(parts: [Part]) -> Outcome? {
  taken = parts.map(part => part.takes).join("")
  if taken.chars.any(kind => taken.count("{kind}") > 1) { return none }
  if parts.has(:dead) and not parts.any(part => part is :out | :partner_out) { return none }
  meanings = parts.map(part => part.meaning)
  is_between_balls = parts.all(part => part is :penalty | :retires | :partner_retires)
  call = meanings.first_where(each => each.call != :legal)?.call else :legal
  Outcome {
    call: if is_between_balls { :between_balls } else { call },
    off_bat: meanings.sum(each => each.off_bat),
    byes: meanings.sum(each => each.byes),
    are_leg_byes: meanings.any(each => each.are_leg_byes),
    penalty: meanings.sum(each => each.penalty),
    crossed: meanings.any(each => each.crossed),
    departure: meanings.filter_map(each => each.departure).first(),
  }
}

fn check_parts(parts: [Part]) {
  expect parse(parts.map(part => part.typed).join("+")) == combined(parts)
}

test "any two or three parts each keep their meaning, unless they clash" {
  for first in Part.all {
    for second in Part.all {
      check_parts([first, second])
      for third in Part.all { check_parts([first, second, third]) }
    }
  }

  check_parts([:penalty, :partner_out, :three, :crossing, :no_ball])
  for fourth in Part.all { check_parts([:dead, :penalty, :out, fourth]) }
}
