// What the scenes share. A scene runs the real main on a simulated machine.
import server/scenarios { CommandResult }
import ../main

// Runs a test's commands on a machine where the file `book` holds this text.
pub fn with_book(text: Str, scene: fn()) {
  scenarios.run(main.main, autostart: false, files: [("book", text)], scene)
}

pub fn refused(message: Str) -> CommandResult {
  CommandResult { exit_code: 2, stderr: "scorebook: {message}\n" }
}

// A book that agrees with its replay, until it's corrected.
pub const one_over = """
  batters: Asha, Ben
  0.1  Asha  2  2/0  # looked tight
  0.2  Asha  4  6/0  # through the covers
  0.3  Asha  .  6/0
  0.4  Asha! 1  7/0  # I'm sure it was Asha
  0.5  Ben   .  7/0
  0.6  Ben   .  7/0
  1.1  Asha  2  9/0

  """
