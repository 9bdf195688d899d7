// What happened on one delivery, and the scorer's notation for it, such as `4`, `2wd` or `nb+1+W`.
// Whatever happens between balls is scored as a delivery too, though nothing was bowled.
import ./laws

// Cricket has no limit on the runs from one ball. This one only keeps an innings' sums in an Int.
pub type Runs = Int where 0 <= it <= 4_294_967_295

// The umpire's call, or that there was no ball to call. Only a legal ball counts toward the six.
pub type Call = legal | wide | no_ball | between_balls

// A batter's innings ends or is suspended. `striker` means the one who faced the ball.
pub table Departure   | notation: Str | is_wicket: Bool | is_striker: Bool {
  striker_out         | "w"           | true            | true
  non_striker_out     | "wn"          | true            | false
  striker_retires     | "r"           | false           | true
  non_striker_retires | "rn"          | false           | false
}

pub data Outcome {
  call: Call = :legal,
  off_bat: Runs = 0,
  byes: Runs = 0,  // Byes, leg byes, or the runs that were taken from a wide.
  are_leg_byes: Bool = false,
  penalty: Runs = 0,      // Awarded by the umpire, so nobody ran them.
  crossed: Bool = false,  // The batters changed ends once more than the runs show.
  departure: Departure? = none,
}

// The runs that are credited to no batter. A wide or a no-ball is worth one by itself.
pub fn Outcome.extras(self) -> Int {
  for_call = if @call is :wide | :no_ball { 1 } else { 0 }
  for_call + @byes + @penalty
}

// Whether the batters finish the delivery at the other ends from those where they began it.
pub fn Outcome.changes_ends(self) -> Bool { ((@off_bat + @byes) % 2 == 1) != @crossed }

// The departure, unless it's a retirement.
pub fn Outcome.wicket(self) -> Departure? {
  if @departure is some(departure) and departure.is_wicket { departure } else { none }
}

// A result has at most one part of each kind.
type PartKind = call | runs | penalty | crossing | departure | dead

// Reads a result, whose parts are joined by `+`. Returns none if it isn't one, or if its parts
// can't all happen on one ball.
pub fn parse(notation: Str) -> Outcome? {
  // So a result can't run into the next column or into a comment.
  claim if result is not none { is_notation(notation) }

  // The text decides what's a ball, and not just the runs or the departure that it comes to.
  claim if result is some(parsed) { (parsed.call == :legal) == laws.counts_toward_six(notation) }
  claim if result is some(parsed) {
    (parsed.call == :between_balls) == laws.is_between_balls(notation)
      and (parsed.call != :between_balls
        or (parsed.has_no_running() and laws.is_wicket(parsed) == laws.is_dead(notation)))
  }

  lowered = notation.lower_ascii()
  var outcome = Outcome {}, kinds = Set<PartKind>()
  proof parts_are_notation(lowered)
  for part in lowered.split('+') {
    invariant if every part in _rest.remaining() { is_notation(part) } { is_notation(lowered) }
    invariant laws.is_dead(notation)
      == (kinds.has(:dead) or any part in _rest.remaining() { part == "dead" })
    invariant outcome.call != :between_balls and (outcome.call != :legal) == kinds.has(:call)
    invariant kinds.has(:runs) or (outcome.off_bat == 0 and outcome.byes == 0)
    invariant kinds.has(:crossing) or not outcome.crossed
    invariant outcome.departure is none or kinds.has(:departure)
    invariant (every part in lowered.bytes.parts('+') { laws.is_penalty_or_retirement(part) })
      == (outcome.is_between_balls(kinds)
        and not kinds.has(:dead)
        and every part in _rest.remaining() { laws.is_penalty_or_retirement(part) })
    invariant (every part in lowered.bytes.parts('+') { not laws.is_illegal_call(part) })
      == (outcome.call == :legal
        and every part in _rest.remaining() { not laws.is_illegal_call(part) })

    taken = try outcome.add_part(part)
    if taken.any(kind => kinds.has(kind)) { return none }
    kinds.extend(taken)
  }

  if outcome.is_between_balls(kinds) {
    outcome.call = :between_balls
  } else if kinds.has(:dead) {
    return none
  }

  outcome
}

// A result is between balls if none of its parts needs a ball. A call, runs and a crossing always
// do, and a wicket does unless it has `dead`, which is for nothing else. This takes the kinds of
// the parts that were typed, since the `.` in `.+5p` leaves no mark on the outcome.
fn Outcome.is_between_balls(self, kinds: Set<PartKind>) -> Bool {
  not (kinds.has(:call) or kinds.has(:runs) or kinds.has(:crossing))
    and kinds.has(:dead) == (@wicket() is not none)
}

// Returns the kinds that the part takes up, or none if it isn't a part.
fn Outcome.add_part(edit self, part: Str) -> List<PartKind>? {
  claim if result is not none { is_notation(part) }

  if Departure.all.first_where(each => each.notation == part) is some(departure) {
    @departure = departure
    return [:departure]
  }

  unit = part.trim_start_chars(ascii_set("0123456789"))
  digits = part.trim_suffix(unit)
  count: Runs? = if digits.is_empty() { none } else { try Runs.of(try digits.to_int()) }

  match (count, unit) {
    (none, ".") => [:runs]
    (some(runs), "") => {
      @off_bat = runs
      [:runs]
    }
    (_, "b" | "lb") => {
      @byes = count else 1
      @are_leg_byes = unit == "lb"
      [:runs]
    }
    (_, "wd") => {
      // The count includes the wide itself, and nothing else can be scored from one.
      @call = :wide
      @byes = try Runs.of((count else 1) - 1)
      [:call, :runs]
    }
    (none, "nb") => {
      @call = :no_ball
      [:call]
    }
    (some(runs), "p") => {
      @penalty = runs
      [:penalty]
    }
    (none, "x") => {
      @crossed = true
      [:crossing]
    }
    (none, "dead") => [:dead]
    else => none
  }
}

spec fn Outcome.has_no_running(self) -> Bool { @off_bat == 0 and @byes == 0 and not @crossed }

spec fn is_notation(text: [u8]) -> Bool {
  text.size > 0 and every byte in text { byte is '0'..='9' | 'a'..='z' | 'A'..='Z' | '.' | '+' }
}

proof fn parts_are_notation(text: [u8]) {
  decreases text.size
  claim if every part in text.parts('+') { is_notation(part) } { is_notation(text) }

  if text.find('+') is some(at) { parts_are_notation(text[at + 1..]) }
}
