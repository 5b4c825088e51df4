// Tests of the command's input, options and exit codes. src/cases/ has whole reports, by rule.
import server/scenarios { CommandResult, run_command, start_command }
import ./cases/tool {
  expect_bad_command, expect_bad_season, expect_first_story, expect_output, refusal, with_tool,
}

const first_days_report: [u8] = embed "../test/first-days.out"

test "the report has each path, the scores behind each handoff and the final scores"
    with scenarios {
  expect_output("play season --scores", "", first_days_report.utf8_lossy().trim_suffix("\n"))
}

const readme: [u8] = embed "../README.md"
const first_trip: [u8] = embed "../seasons/first-trip.txt"

// Returns the text as README.md would show it, as a block of its own.
fn as_block(text: Str) -> Text {
  lines = text.lines().list().map(line => if line.is_empty() { "" } else { "    {line}" })
  ":\n\n{lines.join("\n")}\n\n"
}

test "the example in README.md runs as it's shown" with scenarios {
  input = first_trip.utf8_lossy()
  expect readme.utf8_lossy().contains(as_block(input))
  with_tool(() => {
    played = run_command("play -", input: input)
    expect played.exit_code == 0 and readme.utf8_lossy().contains(as_block(played.stdout))
  })
}

test "an empty season has only totals" with scenarios {
  expect_output("play -", "", "Delivered 0 of 0 messages. 0 handoffs to carriers, 0 evictions.")
}

test "a season may be saved on Windows, and have its events in any order" with scenarios {
  input = "\u{feff}# Saved on Windows, and out of order.\r\nradio town\r\nradio camp\r\n\r\n"
    + "2 06:00 meet town camp 2h\r\n"
    + "1 09:00 send town camp   Box #4   is short\r\n"
    + "1 08:00 off town 23h\r\n"
    + "1 08:30 send camp town Send propane\r\n"

  expect_output("play -", input, """
    Message 1, camp to town: Send propane
      Delivered in 22h 30m by camp > town
        day 1 08:30  written on camp
      * day 2 07:00  camp (3000) delivered it
        day 2 07:00  camp got the receipt and dropped it

    Message 2, town to camp: Box #4 is short
      Delivered in 22h 0m by town > camp
        day 1 09:00  written on town
      * day 2 07:00  town (3000) delivered it
        day 2 07:00  town got the receipt and dropped it

    Delivered 2 of 2 messages, with a median wait of 22h 0m. 0 handoffs to carriers, 0 evictions.
    """)
}

test "a season that's wrong exits with 1, and one that can't be read with 2" with scenarios {
  expect_bad_season("radio a\n1 06:00 send a b\n", "line 2: radio b hasn't been declared")
  expect_bad_command("play x", "\"x\": no such file or folder")
  with_tool(() => {
    scenarios.write_file("binary", [u8(0xff)])
    expect run_command("play binary") == refusal(1, "the season isn't UTF-8 text")
  })
}

test "a season may use the last minute of day 3660, and no more" with scenarios {
  input = "radio a\nradio b\n3660 23:59 send a b Last call\n3660 23:59 meet a b 1m\n"
  expect_output("play - --scores", input, """
    Message 1, a to b: Last call
      Delivered in 0m by a > b
        day 3660 23:59  written on a
      * day 3660 23:59  a (3000) delivered it
        day 3660 23:59  a got the receipt and dropped it

    Delivered 1 of 1 message, with a median wait of 0m. 0 handoffs to carriers, 0 evictions.

    Each row's score (and meetings) for each column, at day 3661 00:00:
              a         b
    a         -  3000 (1)
    b  3000 (1)         -
    """)

  too_long = "radio a\nradio b\n1 09:00 send a b\n3660 23:59 meet a b 2m\n"
  expect_bad_season(too_long, "line 4: a season has to end by day 3660")
}

test "a radio has to be declared before it's used" with scenarios {
  input = "radio town\n1 06:00 send town camp\nradio camp\n"
  expect_bad_season(input, "line 2: radio camp hasn't been declared")
}

test "an urgent message needs a length" with scenarios {
  input = "radio town\nradio camp\n1 09:00 urgent town camp Bear on the east block\n"
  expect_bad_season(input, "line 3: expected a length from 1m to 3660d")
}

test "a share of 0 is a mistake in the season" with scenarios {
  input = "radio town\nradio truck room 4 share 0\n"
  expect_bad_season(input, "line 2: expected a number of messages after share, and at least 1")
}

test "a reader that goes away ends the tool with 141" with scenarios {
  with_tool(() => {
    process = start_command("play season")
    process.close_output()
    expect process.wait_for_exit(1m) == 141
  })
}

test "--expire gives a message a deadline, which is from 1m to 3660d after it's written"
    with scenarios {
  input = "radio town\nradio camp\n1 09:00 send town camp Hello\n1 09:01 meet town camp 1m\n"
  expect_first_story("play - --expire 1m", input, """
    Message 1, town to camp, due before day 1 09:01: Hello
      Missed its deadline
        day 1 09:00  written on town
        day 1 09:01  town dropped it at its deadline
    """)

  with_tool(() => {
    expect run_command("play - --expire 3660d", input: input).stdout
      .starts_with("Message 1, town to camp, due before day 3661 09:00: Hello\n  Delivered in 1m ")
  })

  problem = "--expire must be a length from 1m to 3660d (see --help)"
  for length in ["3661d", "0m", "90s", "6"] {
    expect_bad_command("play season --expire {length}", problem)
  }
}

test "a made-up season can be played" with scenarios {
  with_tool(() => {
    made_up = run_command("sample --days 5 --seed 7").stdout
    expect made_up.starts_with("radio town room 40\n") and made_up.contains("\n5 ")
    played = run_command("play -", input: made_up)
    expect played.exit_code == 0 and played.stdout.starts_with("Message 1, ")
  })
}

test "a made-up season has from 0 to 3650 days" with scenarios {
  with_tool(() => {
    expect run_command("sample --days 3650").stdout.contains("\n3650 ")
  })

  for days in [-1, 3651, 70_000] {
    expect_bad_command("sample --days {days}", "--days must be 0 to 3650 (see --help)")
  }
}

// Some of these differ only in their sign or their high bits.
const seeds: List<Int> = [
  0,
  1,
  2,
  3,
  -1,
  -2,
  257,
  65_537,
  (1 << 32) + 1,
  Int.max_value(),
  Int.min_value(),
]

// Returns the output of a command for each seed, and expects it to repeat, with 1 as the default.
fn output_by_seed(command: Str, input: Str) -> List<Text> {
  outputs = seeds.map(seed => run_command("{command} --seed={seed}", input: input).stdout)
  for index, seed in seeds {
    expect run_command("{command} --seed={seed}", input: input)
      == CommandResult { stdout: outputs[index] }
  }

  expect run_command(command, input: input).stdout == outputs[1]
  outputs
}

test "each seed loses packets in its own way, which it repeats" with scenarios {
  input = "radio town\nradio camp\n1 06:00 meet town camp 1d loss 70%\n"
    + "1 06:00 send town camp\n".repeat(20)

  with_tool(() => {
    outputs = output_by_seed("play -", input)
    expect Set.of(outputs).size == seeds.size

    given = season.parse(input)
    expect outputs == seeds.map(seed => report.messages_text(given, replay.play(given, seed)))
  })
}

test "each seed makes up its own season, of the length that's asked for" with scenarios {
  with_tool(() => {
    outputs = output_by_seed("sample --days 3", "")
    expect Set.of(outputs).size == seeds.size
    expect outputs == seeds.map(seed => sample.season_text(3, seed))
    expect run_command("sample").stdout == sample.season_text(30, 1)
  })
}
