// What the scorer is told about a replay.
import ./book { Line }
import ./card { Batting, Card }
import ./laws
import ./layout { line_text }
import ./moves { MovedWicket }
import ./replay { Difference, Replay }
import ./revision { Change, Revision }

pub fn has_contradictions(replayed: Replay) -> Bool {
  claim result == laws.is_contradicted(replayed.book)

  replayed.differences.any(on_line => on_line.any(difference => difference.is_certain))
}

// The contradictions come after the rewrites, so that a long list of those can't hide them.
pub fn describe(revised: Revision) -> Text {
  claim if revised.change is some(change) { result.starts_with(describe_change(change)) }

  (revised.change.map(describe_change) else "")
    + describe_rewrites(revised.replayed)
    + describe_moves(revised.moved)
    + describe_contradictions(revised.replayed)
    + describe_totals(revised.replayed)
}

pub fn describe_change(change: Change) -> Text {
  claim if change is :removed(removed) { result.ends_with(removed.deleted.map(quote).join("")) }

  match change {
    :corrected(corrected) =>
      "Corrected line {corrected.index + 1}: {corrected.before} -> {corrected.after}\n"
    :removed(removed) => {
      ending = if removed.deleted.size > 1 { ", with its out line" } else { "" }
      "Removed line {removed.index + 1}: {removed.result}{ending}\n"
        + removed.deleted.map(quote).join("")
    }
  }
}

fn quote(line: Line) -> Text {
  // Nothing of the line is left out but its ending.
  claim result.starts_with("  ") and result.ends_with("\n") and {
    shown = result.bytes[2..result.size - 1]
    line_text(line) == shown or line_text(line) == shown + "\n" or line_text(line) == shown + "\r\n"
  }

  typed = line.typed()
  shown = typed.strip_suffix("\r\n") else typed.trim_suffix("\n")
  "  {shown}\n"
}

fn describe_rewrites(replayed: Replay) -> Text {
  var rewrites = ""
  for index, on_line in replayed.differences {
    rewritten = on_line.filter(difference => not difference.is_certain).map(describe_rewrite)
    if not rewritten.is_empty() { rewrites.add("  line {index + 1}: {rewritten.join(", ")}\n") }
  }

  section("Rewritten", rewrites)
}

fn describe_moves(moved: [MovedWicket]) -> Text {
  lines = moved.map(wicket => "  line {wicket.index + 1}: {wicket.before} -> {wicket.after}\n")
  section("Wickets moved", lines.join(""))
}

pub fn describe_contradictions(replayed: Replay) -> Text {
  var contradictions = ""
  for index, on_line in replayed.differences {
    for difference in on_line {
      if difference.is_certain {
        contradictions.add("  line {index + 1}: {describe_contradiction(difference)}\n")
      }
    }
  }

  section("Contradictions", contradictions)
}

fn section(heading: Str, lines: Str) -> Text {
  if lines.is_empty() { "" } else { "{heading}:\n{lines}" }
}

fn describe_rewrite(difference: Difference) -> Text {
  "{difference.column} {difference.typed} -> {difference.replayed}"
}

fn describe_contradiction(difference: Difference) -> Text {
  "you saw {difference.column} {difference.typed}, but the replay has {difference.replayed}"
}

fn describe_totals(replayed: Replay) -> Text {
  innings = replayed.innings
  batters = replayed.book.order.map(name => "{name} {innings.runs_of(name)}")
  "{batters.join(" + ")} + extras {innings.extras} = {innings.score()}\n"
}

pub fn describe_card(scorecard: Card) -> Text {
  Card { batters, extras, total, over, wickets } = scorecard
  var text = batters.map(describe_batting).join("")
  text.add("Extras: {extras.total()} (b {extras.byes}, lb {extras.leg_byes}, wd {extras.wides}, ")
  text.add("nb {extras.no_balls}, p {extras.penalties})\n")
  text.add("Total: {total}/{wickets.size} in {over.so_far()} overs\n")
  for index, wicket in wickets {
    text.add("Wicket {index + 1}: {wicket.batter}, at {wicket.total} on {wicket.ball}\n")
  }

  text
}

fn describe_batting(batting: Batting) -> Text {
  Batting { name, runs, faced, status } = batting
  ending = match status {
    :did_not_bat => return "{name}: did not bat\n"
    :not_out => "not out"
    :retired => "retired"
    :out(how) => if how.is_empty() { "out" } else { how }
  }

  "{name}: {runs} off {faced.balls} ({faced.fours}x4, {faced.sixes}x6), {ending}\n"
}
