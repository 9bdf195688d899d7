// The command line, and all the reading and saving of files.
import cli
import io
import system
import ./book { Problem }
import ./card { Card }
import ./correction { Correction }
import ./laws
import ./layout
import ./places
import ./replay { Replay }
import ./report
import ./revision { Request, Revision }

// Carries a corrected delivery through a cricket scorebook.
data Options {
  dry_run: Bool,  // report what would change, and leave the file alone
  command: Command,
}

type Command =
  | correct(file: cli.File, ball: Text, result: Text)  // replace a ball's result, then replay
  | remove(file: cli.File, ball: Text)  // delete a ball and its out line, then replay
  | replay(file: cli.File)  // work out the names and totals again from the results
  | card(file: cli.File)  // print the scorecard, and leave the file alone

Options is cli.Cli { dry_run as "-n --dry-run", command as "COMMAND" }

const exit_contradicted: u8 = 1
const exit_refused: u8 = 2
const exit_report_lost: u8 = 3

// There's no other way to a file, so the claims on these functions cover every command.
claim never uses files except [revise_file, revise_without_saving]
claim never uses revise_file except [run]
claim never uses revise_without_saving except [revise_file, print_card]

fn main() -> u8 {
  // The command that was typed is carried out once, and its exit code is the program's.
  claim before run(file, request, is_dry_run) {
    any cli.read<Options>(_, _, _, _, _) returned options {
      is_dry_run == options.dry_run and match options.command {
        :replay(named) => file == named and request is :replay
        :correct(named, ball, typed) => file == named
          and request is :correct(correction)
          and correction == Correction(ball, typed)
        :remove(named, ball) =>
          file == named and request is :remove(place) and place == places.parse(ball)
        :card(_) => false
      }
    }
  }

  claim before print_card(file) {
    any cli.read<Options>(_, _, _, _, _) returned options {
      options.command is :card(named) and file == named
    }
  }

  claim run.calls.size + print_card.calls.size <= 1
  claim every run returned exit_code { result == exit_code }
  claim every print_card returned exit_code { result == exit_code }
  claim run called
    or print_card called
    or cli.read<Options> failed _
    or ((Correction.new failed _ or places.parse failed _) and result == 2)

  options = cli.read<Options>("scorebook") catch e { return cli.report(e) }
  match options.command {
    :replay(file) => run(file, :replay, options.dry_run)
    :correct(file, ball, result) => {
      correction = Correction(ball, result) catch e { return report_error(exit_refused, e.message) }
      run(file, :correct(correction), options.dry_run)
    }
    :remove(file, ball) => {
      place = places.parse(ball) catch e { return report_error(exit_refused, e.message) }
      run(file, :remove(place), options.dry_run)
    }
    :card(file) => print_card(file)
  }
}

fn run(file: cli.File, request: Request, is_dry_run: Bool) -> u8 {
  claim revise_file.calls.size == 1
  claim before revise_file(path, given, is_dry) {
    path == file.path() and given == request and is_dry == is_dry_run
  }

  claim if revise_file failed _ { result == 2 }

  // The whole report is printed.
  claim after revise_file returned revised {
    io.write_stdout failed _
      or (io.printed() is some(printed) and printed.starts_with(report.describe(revised)))
  }

  // A script can tell from the exit code alone whether the revised book has a contradiction.
  claim every revise_file returned revised {
    result
      == if io.write_stdout failed _ {
        3
      } else if laws.is_contradicted(revised.replayed.book) {
        1
      } else {
        0
      }
  }

  or_refuse(file, () => print_report(revise_file(file.path(), request, is_dry_run), is_dry_run))
}

fn print_card(file: cli.File) -> u8 {
  claim io.update never called
  claim revise_without_saving.calls.size == 1
  claim before revise_without_saving(path, given) { path == file.path() and given is :replay }
  claim if revise_without_saving failed _ { result == 2 }

  // If the replay has a card, that's what's printed, and the exit code is as for a replay.
  claim every revise_without_saving returned revised {
    if Card(revised.replayed) returns scorecard {
      if io.write_stdout failed _ {
        result == 3
      } else {
        io.printed()
            == report.describe_card(scorecard) + report.describe_contradictions(revised.replayed)
          and result == if laws.is_contradicted(revised.replayed.book) { 1 } else { 0 }
      }
    } else {
      result == 2
    }
  }

  or_refuse(file, () => {
    // A card has the replay's figures, even where the file's differ.
    Revision { replayed, .. } = revise_without_saving(file.path(), :replay)
    text = report.describe_card(Card(replayed)) + report.describe_contradictions(replayed)
    io.write_stdout(text) catch e { return report_lost(e) }
    exit_code_for(replayed)
  })
}

// Returns the command's exit code, or else says why the file or its book couldn't be used.
fn or_refuse(file: cli.File, command: fn() -> u8 fails io.Error | Problem) -> u8 {
  command() catch e {
    match e {
      io.Error(error) => report_error(exit_refused, "{error.unquoted()}")
      Problem(problem) => report_error(exit_refused, locate(problem, file.text()))
    }
  }
}

// Returns the exit code.
fn print_report(revised: Revision, is_dry_run: Bool) -> u8 {
  claim if io.write_stdout failed _ {
    result == 3
  } else {
    io.printed() is some(printed)
      and printed.starts_with(report.describe(revised))
      and result == if laws.is_contradicted(revised.replayed.book) { 1 } else { 0 }
  }

  ending = if is_dry_run { "Dry run: the file wasn't changed.\n" } else { "" }
  io.write_stdout(report.describe(revised) + ending) catch e {
    exit_code = report_lost(e)

    // The report may have had the only copy of the lines that were deleted.
    if revised.change is some(change) and change is :removed(_) {
      io.print_error(report.describe_change(change).trim_suffix("\n"))
    }

    return exit_code
  }

  exit_code_for(revised.replayed)
}

fn exit_code_for(replayed: Replay) -> u8 {
  claim result == if laws.is_contradicted(replayed.book) { 1 } else { 0 }

  if report.has_contradictions(replayed) { exit_contradicted } else { 0 }
}

fn revise_file(path: Path, request: Request, is_dry_run: Bool) -> Revision {
  claim if is_dry_run { io.update never called }
  claim if succeeds and not is_dry_run {
    any io.update(target, _, _, _) returned _ { target == path }
  }

  claim io.update.calls.size <= 1
  claim never uses files except [files.read, io.update]

  // What's returned is the revision of what the file held, in a dry run as in a real one.
  claim if succeeds and is_dry_run {
    any io.read(source, _) returned held {
      source == path and identical(result, revise(held, request))
    }
  }

  claim if succeeds { last revise returned revised and identical(result, revised) }
  claim before revise(_, given) { given == request and not io.update returned _ }

  // It has no reason of its own to refuse.
  claim if fails { io.read failed _ or io.update failed _ or revise failed _ }

  if is_dry_run { return revise_without_saving(path, request) }

  // Two runs on one file take turns here, so neither loses the other's work.
  var saved: Revision? = none
  io.update(path, contents => {
    // What's saved is the whole revision of what the file held, and that's the one that's reported.
    claim if succeeds {
      contents is some(held)
        and saved is some(reported)
        and identical(reported, revise(held, request))
        and result == layout.text_of(reported.replayed.book.lines)
    }

    revised = revise(contents else fail io.error(path, :missing), request)
    typed = revised.replayed.book.typed()
    saved = revised
    typed.into_bytes()
  })

  saved else panic("an update that succeeds has called its function")
}

fn revise_without_saving(path: Path, request: Request) -> Revision {
  claim never uses files except [files.read]
  claim if succeeds {
    any io.read(source, _) returned held {
      source == path and identical(result, revise(held, request))
    }
  }

  claim if fails { io.read failed _ or revise failed _ }

  revise(io.read(path), request)
}

fn revise(contents: [u8], request: Request) -> Revision {
  claim if succeeds {
    contents.utf8() is some(text) and identical(result, Revision(book.parse(text), request))
  }

  // Nothing is refused here that could be read and revised.
  claim if contents.utf8() is some(text)
      and book.parse(text) returns original
      and Revision(original, request) returns _ {
    succeeds
  }

  // The text that's saved reads back as the book that was replayed.
  claim if succeeds {
    book.parse(result.replayed.book.typed()) == result.replayed.book
  }

  text = contents.utf8() else fail Problem { message: "isn't UTF-8 text" }
  Revision(book.parse(text), request)
}

fn locate(problem: Problem, file_name: Str) -> Text {
  place = if problem.line_number is some(number) { "{file_name}:{number}" } else { "{file_name}" }
  "{place}: {problem.message}"
}

fn report_lost(error: io.Error) -> u8 {
  report_error(exit_report_lost, "the replay finished, but its report was lost: {error}")
}

fn report_error(exit_code: u8, message: Str) -> u8 {
  io.report(exit_code, "scorebook: {system.unquoted_line(message)}")
}
