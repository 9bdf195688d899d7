// The rules of scoring, for claims to use. None of this is built. It calls none of the code that it
// judges, so that one slip can't change both.
import ./outcome { Outcome }

// Where the batters are. The first of `waiting` is next in.
pub spec data Positions { striker: [u8], non_striker: [u8], waiting: [[u8]] }

// The batter who was seen trades places with the striker.
pub spec fn Positions.facing(self, seen: [u8]) -> Positions {
  Positions {
    striker: seen,
    non_striker: if @non_striker == seen { @striker } else { @non_striker },
    waiting: @waiting.map(name => if name == seen { @striker } else { name }),
  }
}

pub spec fn Positions.after_ball(self, outcome: Outcome, legal_balls_before: Int) -> Positions {
  batting = @after_departure(outcome)
  if swaps(outcome, legal_balls_before) % 2 == 0 { return batting }
  Positions { ..batting, striker: batting.non_striker, non_striker: batting.striker }
}

// The next batter takes the place of one who leaves, and one who retires goes to the end of the
// order. Nobody moves if nobody is waiting.
spec fn Positions.after_departure(self, outcome: Outcome) -> Positions {
  departure = outcome.departure else return self
  next = @waiting.first() else return self
  rest = @waiting[1..]
  match departure {
    :striker_out => Positions { ..self, striker: next, waiting: rest }
    :non_striker_out => Positions { ..self, non_striker: next, waiting: rest }
    :striker_retires => Positions { ..self, striker: next, waiting: rest + [@striker] }
    :non_striker_retires => Positions { ..self, non_striker: next, waiting: rest + [@non_striker] }
  }
}

// How often the batters change ends: for each run, for a crossing and after every sixth legal ball.
pub spec fn swaps(outcome: Outcome, legal_balls_before: Int) -> Int {
  outcome.off_bat
    + outcome.byes
    + (if outcome.crossed { 1 } else { 0 })
    + (if outcome.call == :legal and legal_balls_before % 6 == 5 { 1 } else { 0 })
}

pub spec fn is_wicket(outcome: Outcome) -> Bool {
  outcome.departure is some(:striker_out | :non_striker_out)
}

pub spec fn spell_score(runs: Int, wickets: Int) -> [u8] {
  signed_decimal(runs) + "/" + signed_decimal(wickets)
}

pub spec fn spell_ball(legal_balls_before: Int) -> [u8] {
  signed_decimal(legal_balls_before / 6) + "." + signed_decimal(legal_balls_before % 6 + 1)
}
