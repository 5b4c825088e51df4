// The command, which reads a season, plays it and prints the report.
import cli
import io
import system
import ./replay
import ./report
import ./season

// Plays a season of meetings between radios, and shows how each message traveled.
data Options {
  file: cli.FileOrDash,
  scores: Bool,   // also print every radio's scores at the end of the season
  seed: Int = 1,  // decides which packets a lossy link loses
}

Options is cli.Cli { file as "SEASON" }

type NotUtf8 {}

fn play(options: Options) -> Text {
  bytes = io.reader_or_stdin(options.file.path()).read_all()
  given = season.parse(bytes.utf8() else fail NotUtf8 {})
  network = replay.play(given, options.seed)
  var text = report.messages_text(given, network)
  if options.scores { text.add("\n" + report.scores_text(given, network)) }
  text
}

fn report_error(exit_code: u8, message: Str) -> u8 {
  io.report(exit_code, "meets: {system.unquoted_line(message)}")
}

fn main() -> u8 {
  options = cli.read<Options>("meets") catch e { return cli.report(e) }
  output = play(options) catch e {
    return match e {
      season.BadLine(line) => report_error(1, "line {line.number}: {line.problem}")
      NotUtf8(_) => report_error(1, "the season isn't UTF-8 text")
      io.Error(error) => report_error(2, "{error}")
    }
  }

  io.with_stdout(add => add(output)) catch e {
    return report_error(3, "the output is incomplete: {e.text()}")
  }

  0
}
