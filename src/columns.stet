// What a report or a refusal calls each cell of a line.
pub const ball = "ball"
pub const batter = "batter"
pub const result = "result"
pub const score = "score"
pub const dismissed_batter = "dismissed batter"
pub const extras = "extras"
pub const total = "total"

pub fn runs_of(name: Str) -> Text { "{name}'s runs" }
