// The command line. Only this module reads or writes anything.
import cli
import io
import parallel
import system
import time { Date }
import ./backlog
import ./calendar { Calendar }
import ./chart
import ./families
import ./history { History }
import ./listing
import ./office_log { Entry, InvalidLog }
import ./row_order { Order }
import ./sample
import ./stays { Limits }
import ./steps { Step }

// Sorts an office's letters into families by the routes that they took.
data Options {
  command: Command,
  out: cli.File?,  // save to this file instead of printing
}

type Command =
  // draw the families, as SVG
  | chart(log: cli.FileOrDash, Reading, Chasing, Drawing)
  // list each letter's family and history, as CSV
  | list(log: cli.FileOrDash, Reading)
  // list the open letters, stuck ones first, as CSV
  | backlog(log: cli.FileOrDash, Reading, Chasing)
  // make up a log to try
  | sample(Sample)

data Reading {
  families: Count = 6,       // how many families to find
  min_size: Count = 1,       // dissolve families that have fewer sent letters than this
  holidays: List<cli.File>,  // a file of dates when the office is closed, one on each line
  as_of: Date?,              // show the office on this date, and not on the log's last
  order: Order?,             // oldest-first or newest-first, for a letter's steps at the same time
}

data Chasing {
  limits: List<Text>,  // the most days that a stage should take, as in drafting=5,legal-review=10
}

data Drawing {
  align: Step = :arrival,            // the step on which to line up the stripes
  stripes: Count = 1000,             // thin the stripes to about this many
  title: Text = "Paths of Letters",  // the heading
}

data Sample {
  letters: Count = 1000,  // how many letters
  seed: Int = 1,          // another number gives another log
}

type Count = Int where it >= 1, "must be at least 1"

Options is cli.Cli { command as "COMMAND", out as "-o --out FILE" }

Reading is cli.Cli {
  families as "-k --families N",
  min_size as "--min-size N",
  holidays as "--holidays FILE",
  as_of as "--as-of DATE",
  order as "--order ORDER"
}

Chasing is cli.Cli { limits as "--limits LIMITS" }

Drawing is cli.Cli {
  align as "--align", stripes as "--stripes N", title as "--title TEXT"
}

Sample is cli.Cli { letters as "--letters N", seed as "--seed N" }

// Each holds the message for the user.
type Failure = bad_input(Text) | bad_option(Text) | unusable_file(Text) | lost_output(Text)

// A message calls the file `name`. `out` is where the result will go, which mustn't be this file.
fn read_text(path: Path?, name: Str, out: cli.File?) -> Text {
  bytes = {
    if path is some(input) and out is some(output) and io.is_same_file(input, output.path()) {
      fail Failure.unusable_file("--out would overwrite {output.text()}, which is an input")
    }

    contents = io.reader_or_stdin(path).read_all()

    // A pipe doesn't say which file it came from, so only its contents can tell.
    if out is some(output) and not contents.is_empty() and has_contents(output.path(), contents) {
      fail Failure.unusable_file(
        "--out would overwrite {output.text()}, which is the same as {name}"
      )
    }

    contents
  } catch io.Error(e) {
    fail Failure.unusable_file("{e}")
  }

  if bytes.find_invalid_utf8() is some(at) {
    line = bytes[..at].count(byte => byte == '\n') + 1
    fail Failure.bad_input("line {line} of {name} isn't UTF-8 text")
  }

  bytes.into_text() else panic("it's valid UTF-8")
}

// It only reads an ordinary file, since reading a pipe would wait.
fn has_contents(path: Path, contents: [u8]) -> Bool {
  stat = io.stat(path) else return false
  stat.kind == :file and stat.size == contents.size and io.read(path) == contents
}

fn read_holidays(file: cli.File, out: cli.File?) -> List<Date> {
  text = read_text(file.path(), file.text(), out)
  calendar.parse_holidays(text) catch e { fail Failure.bad_input("{file.text()}: {e}") }
}

fn read_limits(chasing: Chasing) -> Limits {
  Limits.parse(chasing.limits) catch e { fail Failure.bad_option("--limits: {e.problem}") }
}

// Refuses a date in the future, since one mistyped year would add years to every open letter. It's
// only believed if it was asked for, and the log goes that far too.
fn date_to_show(entries: [Entry], asked: Date?) -> Date {
  latest = entries.max_by(entry => entry.date) else fail Failure.bad_input("the log has no letters")
  today = time.date(Clock.now() + 24h)  // The office may be a day ahead of UTC.
  if asked is some(date) {
    if date > today and date > latest.date {
      fail Failure.bad_option("--as-of {date} is in the future, and after the log's last date")
    }

    return date
  }

  if latest.date > today {
    problem = "{latest.date} is in the future. Correct it, or choose a date with --as-of"
    fail InvalidLog { line: latest.line, problem }
  }

  latest.date
}

// Also returns the date that the histories run to.
fn read_histories(log: cli.FileOrDash, reading: Reading, out: cli.File?) -> (List<History>, Date) {
  holidays = reading.holidays.flat_map(file => read_holidays(file, out))
  text = read_text(log.path(), "the log", out)
  {
    var entries = office_log.read(text)
    as_of = date_to_show(entries, reading.as_of)
    row_order.put_oldest_first(edit entries, reading.order)

    // The check hashes every row. Run beside the histories, it adds little time to a large log.
    (_, histories) = parallel.both_complete(
      () => row_order.check(entries, reading.order),
      () => history.from_entries(entries, Calendar(holidays), as_of),
    )
    if histories.is_empty() { fail Failure.bad_input("no letter had arrived by {as_of}") }
    (histories, as_of)
  } catch InvalidLog(e) {
    fail Failure.bad_input("line {e.line}: {e.problem}")
  }
}

fn find_families(histories: [History], reading: Reading) -> List<families.Family> {
  families.group(histories, reading.families, reading.min_size)
}

fn run(options: Options) {
  output = match options.command {
    :chart(log, reading, chasing, Drawing { align, stripes, title }) => {
      own_limits = read_limits(chasing)
      (histories, as_of) = read_histories(log, reading, options.out)
      choices = chart.Choices { title, as_of, align, stripes, own_limits }
      chart.draw(histories, find_families(histories, reading), choices)
    }
    :list(log, reading) => {
      (histories, _) = read_histories(log, reading, options.out)
      listing.write(histories, find_families(histories, reading))
    }
    :backlog(log, reading, chasing) => {
      own_limits = read_limits(chasing)
      (histories, _) = read_histories(log, reading, options.out)
      backlog.write(histories, find_families(histories, reading), own_limits)
    }
    :sample(wanted) => sample.write_log(wanted.letters, wanted.seed)
  }

  io.save_or_print(options.out?.path(), add => add(output)) catch e {
    fail Failure.lost_output("couldn't write the output: {e}")
  }
}

// Prints the message on standard error, with any control characters escaped, and returns the code.
fn report_error(exit_code: u8, message: Str) -> u8 {
  io.report(exit_code, "letters: {system.unquoted_line(message)}")
}

fn main() -> u8 {
  options = cli.read<Options>("letters") catch e { return cli.report(e) }
  run(options) catch failure {
    return match failure {
      :bad_input(message) => report_error(1, message)
      :bad_option(message) | :unusable_file(message) => report_error(2, message)
      :lost_output(message) => report_error(3, message)
    }
  }

  0
}
