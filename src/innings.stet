// The state of an innings between two deliveries, and the laws that move it on.
import ./laws { Positions }
import ./outcome { Departure, Outcome }
import ./overs { Over }

// The batters' names, with the one who faces the first ball first.
pub type BattingOrder = List<Text>
  where it.size >= 2,
    every i in 0..it.size {
      every j in 0..i { it[i] != it[j] }
    }

pub type Innings {
  pub readonly striker: Text,
  pub readonly non_striker: Text,
  pub readonly waiting: List<Text>,   // The first is next in.
  pub readonly retired: Set<Text>,    // Those who have been at neither end for a delivery since.
  pub readonly runs: Map<Text, Int>,  // For all who have been at either end for a delivery.
  pub readonly extras: Int,
  pub readonly total: Int,
  pub readonly wickets: Int,
  pub readonly over: Over,
  pub readonly is_all_out: Bool,
}
  claim @total == @runs.values().sum() + @extras

  // Nobody is in two places at once.
  claim @striker != @non_striker
  claim every i in 0..@waiting.size { @waiting[i] != @striker and @waiting[i] != @non_striker }
  claim every i in 0..@waiting.size {
    every j in 0..i { @waiting[i] != @waiting[j] }
  }

pub fn Innings.new(order: BattingOrder) -> Innings {
  claim result.striker == order[0] and result.non_striker == order[1]
  claim result.waiting == order[2..] and result.wickets == 0 and not result.is_all_out
  claim result.total == 0 and result.over.count() == laws.over_after([])

  Innings {
    striker: order[0],
    non_striker: order[1],
    waiting: copy order[2..],
    retired: Set(),
    runs: Map(),
    extras: 0,
    total: 0,
    wickets: 0,
    over: Over.first(),
    is_all_out: false,
  }
}

pub spec fn Innings.positions(self) -> Positions {
  Positions { striker: @striker, non_striker: @non_striker, waiting: @waiting }
}

pub fn Innings.runs_of(self, batter: Str) -> Int { @runs.get(batter) else 0 }

pub fn Innings.has_batted(self, batter: Str) -> Bool { @runs.has(batter) }

// Who would be out if the next delivery had this outcome.
pub fn Innings.dismissed_by(self, outcome: Outcome) -> Text? {
  wicket = try outcome.wicket()
  if wicket.is_striker { @striker } else { @non_striker }
}

// The score as it's written, such as 47/2.
pub fn Innings.score(self) -> Text {
  claim result == laws.spell_score(@total, @wickets)

  "{@total}/{@wickets}"
}

// The scorer is certain of the next delivery's number. If that ends the over, the batters change
// ends, and if it shows that the over hadn't ended, they change back.
pub fn Innings.settle_over(edit self, ball: Str) {
  claim @over.count() == (old @over).count().with_certain(ball)
  claim @positions() == (old self).positions().after_move((old @over).count(), @over.count())

  had_ended = @over.has_ended()
  @over.move_end_for(ball)
  if @over.has_ended() != had_ended { @swap_batters() }
}

// Has `batter` trade places with the striker.
pub fn Innings.give_strike(edit self, batter: Str) {
  claim @runs == old @runs and @extras == old @extras and @over == old @over
  claim @wickets == old @wickets and @is_all_out == old @is_all_out
  claim @positions() == (old self).positions().facing(batter)

  // The claim above only covers this if `facing` is right. No other claim says, without the laws,
  // that the striker stays in when it was his partner who faced.
  claim if batter == old @non_striker { @non_striker == old @striker }

  trade(batter, edit @striker, edit @non_striker, edit @waiting)
}

// Has `batter` trade places with whoever this outcome would dismiss.
pub fn Innings.trade_for_wicket(edit self, batter: Str, outcome: Outcome) {
  claim @runs == old @runs and @extras == old @extras and @over == old @over
  claim @wickets == old @wickets and @is_all_out == old @is_all_out
  claim @positions() == (old self).positions().about_to_lose(batter, outcome)

  wicket = outcome.wicket() else return
  if wicket.is_striker {
    trade(batter, edit @striker, edit @non_striker, edit @waiting)
  } else {
    trade(batter, edit @non_striker, edit @striker, edit @waiting)
  }
}

// Puts `batter` at this end. Whoever he displaces goes to the other end if he came from there, is
// next in if he was waiting, and otherwise takes his place among those who are out.
fn trade(batter: Str, edit this_end: Text, edit other_end: Text, edit waiting: List<Text>) {
  if batter == other_end {
    other_end = this_end
  } else if waiting.find_where(name => name == batter) is some(place) {
    _ = waiting.remove(place)
    waiting.insert(0, this_end)
  }

  this_end = batter
}

// Bowls one delivery to the striker, or plays out what happened between balls.
pub fn Innings.play(edit self, outcome: Outcome) {
  require not @is_all_out

  // Each run is counted once, for the batter who faced the ball or else as an extra.
  claim every batter: Text {
    @runs_of(batter)
      == (old self).runs_of(batter) + if batter == old @striker { outcome.off_bat } else { 0 }
  }

  claim @extras
    == old @extras
      + outcome.byes
      + outcome.penalty
      + if outcome.call is :wide | :no_ball { 1 } else { 0 }

  claim @over.count() == (old @over).count().after_ball(outcome)

  claim @wickets == old @wickets + if laws.is_wicket(outcome) { 1 } else { 0 }
  claim @is_all_out == (laws.is_wicket(outcome) and (old @waiting).is_empty())
  claim @positions() == (old self).positions().after_ball(outcome, (old @over).count())

  // Odd runs, a crossing and the end of an over each swap the batters once. The claim above only
  // covers this if `after_ball` is right, and harm.stet's rule for the strike leaves out a ball on
  // which someone leaves. This follows the batter who stays, without the laws.
  claim {
    swaps = outcome.off_bat
      + outcome.byes
      + (if outcome.crossed { 1 } else { 0 })
      + (if outcome.call == :legal and @over.has_ended() { 1 } else { 0 })
    faced = if swaps % 2 == 0 { @striker } else { @non_striker }
    partner = if swaps % 2 == 0 { @non_striker } else { @striker }
    (outcome.departure is some(:striker_out | :striker_retires) or faced == old @striker)
      and (outcome.departure is some(:non_striker_out | :non_striker_retires)
        or partner == old @non_striker)
  }

  _ = @retired.swap_remove(@striker)
  _ = @retired.swap_remove(@non_striker)
  @add_runs(outcome)

  // The new batter goes in first, and so ends up wherever the one who left was running to.
  if outcome.departure is some(departure) { @replace_batter(departure) }
  if outcome.changes_ends() { @swap_batters() }
  if outcome.call == :legal {
    @over.add_legal_ball()
    if @over.has_ended() { @swap_batters() }
  }
}

fn Innings.add_runs(edit self, outcome: Outcome) {
  @runs[@striker] = @runs_of(@striker) + outcome.off_bat
  _ = @runs.get_or_insert(@non_striker, 0)
  @extras += outcome.extras()
  @total += outcome.off_bat + outcome.extras()
}

fn Innings.replace_batter(edit self, departure: Departure) {
  edit batter = if departure.is_striker { @striker } else { @non_striker }
  if departure.is_wicket {
    @wickets += 1
  } else {
    @waiting.push(batter)
    @retired.add(batter)
  }

  if @waiting.is_empty() { @is_all_out = true } else { batter = @waiting.remove(0) }
}

fn Innings.swap_batters(edit self) { swap(edit @striker, edit @non_striker) }
