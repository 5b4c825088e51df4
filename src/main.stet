// The command, which plays a season and prints the report, or makes up a season.
import cli
import io
import system
import ./replay
import ./report
import ./sample
import ./season

// Simulates radios that learn who meets whom, and carry messages to remote camps.
type Command =
  | play(season: cli.FileOrDash, Play)  // play a season, and show how each message traveled
  | sample(Sample)                      // print a made-up season

data Play {
  scores: Bool,   // also print every radio's scores at the end of the season
  seed: Int = 1,  // decides which packets a lossy link loses
  // give each message from `send` a deadline, this long after it's written
  expire: season.Lifetime?,
}

Play is cli.Cli { expire as "--expire LENGTH" }

data Sample {
  days: sample.Days = 30,  // how long the season lasts
  seed: Int = 1,           // decides who meets whom, and when
}

Command is cli.Cli

type NotUtf8 {}

fn play(file: cli.FileOrDash, options: Play) -> Text {
  bytes = io.reader_or_stdin(file.path()).read_all()
  given = season.parse(bytes.utf8() else fail NotUtf8 {}, options.expire)
  network = replay.play(given, options.seed)
  var text = report.messages_text(given, network)
  if options.scores { text.add("\n" + report.scores_text(given, network)) }
  text
}

fn run(command: Command) -> Text {
  match command {
    :play(file, options) => play(file, options)
    :sample(options) => sample.season_text(options.days, options.seed)
  }
}

fn report_error(exit_code: u8, message: Str) -> u8 {
  io.report(exit_code, "meets: {system.unquoted_line(message)}")
}

fn main() -> u8 {
  command = cli.read<Command>("meets") catch e { return cli.report(e) }
  output = run(command) catch e {
    return match e {
      season.BadLine(line) => report_error(1, "line {line.number}: {line.problem}")
      NotUtf8(_) => report_error(1, "the season isn't UTF-8 text")
      io.Error(error) => report_error(2, "{error}")
    }
  }

  io.with_stdout(add => add(output)) catch e {
    return report_error(3, "the output is incomplete: {e.text()}")
  }

  0
}
