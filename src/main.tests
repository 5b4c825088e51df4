// These tests run the real main on a simulated machine.
import server/scenarios { CommandResult, run_command, start_command }
import ./cases/tool {
  expect_bad_command, expect_bad_season, expect_first_story, expect_output, refusal, with_tool,
}

const first_days_report: [u8] = embed "../test/first-days.out"

test "the report has each path, the scores behind each handoff and the final scores"
    with scenarios {
  expect_output("play season --scores", "", first_days_report.utf8_lossy().trim_suffix("\n"))
}

test "a wipe can lose a message, or let its destination take it again" with scenarios {
  input = """
    radio town
    radio truck
    radio camp
    1 06:00 meet truck camp 5m
    1 06:10 send town camp
    1 06:20 meet town truck 5m
    1 06:30 meet truck camp 5m
    1 06:40 send camp town
    1 06:45 wipe camp
    1 06:50 meet town camp 5m
    """

  expect_output("play -", input, """
    Message 1, town to camp
      Delivered in 20m by town > truck > camp
        day 1 06:10  written on town
      * day 1 06:20  town (450) copied it to truck (3000)
      * day 1 06:30  truck (5100) delivered it
        day 1 06:30  truck got the receipt and dropped it
        day 1 06:50  town (3315) delivered it
        day 1 06:50  town got the receipt and dropped it

    Message 2, camp to town
      Not delivered, and no copy is left
        day 1 06:40  written on camp
        day 1 06:45  camp was wiped and lost it

    Delivered 1 of 2 messages, with a median wait of 20m. 1 handoff to carriers, 0 evictions.
    """)
}

test "a radio that passes a message on and evicts it in one minute does so in that order"
    with scenarios {
  input = """
    radio town
    radio truck room 1
    radio pack
    radio camp
    radio lake
    1 05:00 meet truck lake 1m
    1 05:10 send town lake
    1 05:20 meet town truck 1m
    1 07:00 meet truck camp 1m
    1 07:00 meet pack lake 1m
    1 07:10 send town camp
    1 07:30 meet town truck 1m
    1 07:30 meet truck pack 1m
    """

  expect_first_story("play -", input, """
    Message 1, town to lake
      Not delivered, and still held by town, pack
        day 1 05:10  written on town
        day 1 05:20  town (450) copied it to truck (3000)
        day 1 07:30  truck (2940) copied it to pack (3000)
        day 1 07:30  truck (2940) evicted it for message 2 (3000)
    """)
}

test "a mast that's in range of the camp beats a truck that has met it more often" with scenarios {
  input = """
    radio truck
    radio mast
    radio camp
    1 00:00 meet mast camp 10d
    2 09:00 meet truck camp 30m
    2 15:00 meet truck camp 30m
    2 16:00 send truck camp Seedlings arrive on Friday
    2 17:00 meet truck mast 10m
    9 09:00 meet truck camp 30m
    """

  expect_output("play - --scores", input, """
    Message 1, truck to camp: Seedlings arrive on Friday
      Delivered in 1h 1m by truck > mast > camp
        day 2 16:00  written on truck
      * day 2 17:00  truck (4875) copied it to mast (10000)
      * day 2 17:01  mast (3000) delivered it
        day 2 17:01  mast got the receipt and dropped it
        day 2 17:02  truck got the receipt and dropped it

    Delivered 1 of 1 message, with a median wait of 1h 1m. 1 handoff to carriers, 0 evictions.

    Each row's score (and meetings) for each column, at day 11 00:00:
              truck      mast      camp
    truck         -   433 (1)  2453 (3)
    mast    433 (1)         -  3000 (1)
    camp   2453 (3)  3000 (1)         -
    """)
}

test "a mast isn't in range during a flicker, and is in the minute that it ends" with scenarios {
  input = """
    radio camp
    radio mast
    radio truck
    1 06:00 meet truck camp 5m
    1 07:00 meet truck camp 5m
    1 08:00 meet mast camp 2h
    1 09:10 off camp 9m
    1 09:11 send truck camp Sent in a break
    1 09:12 meet truck mast 30m
    """

  expect_output("play - --scores", input, """
    Message 1, truck to camp: Sent in a break
      Delivered in 9m by truck > mast > camp
        day 1 09:11  written on truck
      * day 1 09:19  truck (4977) copied it to mast (10000)
      * day 1 09:20  mast (3000) delivered it
        day 1 09:20  mast got the receipt and dropped it
        day 1 09:20  truck got the receipt and dropped it

    Delivered 1 of 1 message, with a median wait of 9m. 1 handoff to carriers, 0 evictions.

    Each row's score (and meetings) for each column, at day 1 10:00:
               camp      mast     truck
    camp          -  3000 (1)  4927 (2)
    mast   3000 (1)         -  3486 (1)
    truck  4927 (2)  2970 (1)         -
    """)
}

test "a mast passes a message on in the minute that it goes out of range" with scenarios {
  input = """
    radio camp
    radio mast
    radio truck
    radio pack
    1 06:00 meet truck camp 5m
    1 07:00 meet truck camp 5m
    1 08:00 meet mast camp 30m
    1 08:10 meet mast truck 40m
    1 08:15 send pack camp Just too late for the mast
    1 08:29 meet pack mast 1m
    1 11:00 meet truck camp 5m
    """

  expect_output("play - --scores", input, """
    Message 1, pack to camp: Just too late for the mast
      Delivered in 2h 45m by pack > mast > truck > camp
        day 1 08:15  written on pack
      * day 1 08:29  pack (450) copied it to mast (10000)
      * day 1 08:30  mast (3000) copied it to truck (5028)
      * day 1 11:00  truck (6413) delivered it
        day 1 11:00  truck got the receipt and dropped it

    Delivered 1 of 1 message, with a median wait of 2h 45m. 2 handoffs to carriers, 0 evictions.

    Each row's score (and meetings) for each column, at day 1 11:05:
               camp      mast     truck      pack
    camp          -  2910 (1)  6413 (3)   139 (0)
    mast   2910 (1)         -  3456 (1)  2910 (1)
    truck  6413 (3)  2940 (1)         -   435 (0)
    pack    435 (0)  2910 (1)   511 (0)         -
    """)
}

test "being in range decides an eviction, and makes no room" with scenarios {
  input = """
    radio town
    radio camp
    radio mast room 1
    radio relay room 0
    radio pack
    1 05:00 meet mast town 5m
    1 05:30 meet mast town 5m
    1 06:00 meet mast camp 4h
    1 06:00 meet relay camp 4h
    1 07:00 send pack town Send propane
    1 07:05 meet pack mast 1m
    1 08:00 send pack camp Bear on the east block
    1 08:05 meet pack relay 5m
    1 08:30 meet pack mast 5m
    """

  expect_output("play - --scores", input, """
    Message 1, pack to town: Send propane
      Not delivered, and still held by mast, pack
        day 1 07:00  written on pack
        day 1 07:05  pack (749) copied it to mast (4998)
        day 1 08:30  mast (4948) evicted it for message 2 (10000)
        day 1 08:31  pack (1256) copied it to mast (4948)

    Message 2, pack to camp: Bear on the east block
      Delivered in 31m by pack > mast > camp
        day 1 08:00  written on pack
      * day 1 08:30  pack (761) copied it to mast (10000)
      * day 1 08:31  mast (3000) delivered it
        day 1 08:31  mast got the receipt and dropped it
        day 1 08:31  pack got the receipt and dropped it

    Delivered 1 of 2 messages, with a median wait of 31m. 3 handoffs to carriers, 1 eviction.

    Each row's score (and meetings) for each column, at day 1 10:00:
               town      camp      mast     relay      pack
    town          -     0 (0)  4849 (2)     0 (0)     0 (0)
    camp    726 (0)         -  3000 (1)  3000 (1)   746 (0)
    mast   4849 (2)  3000 (1)         -   757 (0)  4977 (2)
    relay   108 (0)  3000 (1)   445 (0)         -  2984 (1)
    pack   1230 (0)   745 (0)  4977 (2)  2984 (1)         -
    """)
}

test "a contact that loses everything is no link, but the season lasts until it ends"
    with scenarios {
  input = """
    radio truck
    radio camp
    radio pack
    1 09:00 meet truck camp 5m
    1 09:05 meet truck camp 4d loss 100%
    2 09:00 meet truck camp 5m
    2 10:00 meet pack camp 5m
    2 10:30 meet pack camp 5m
    2 11:00 send pack camp The truck is not in range
    2 11:30 meet pack truck 5m
    3 09:00 meet truck camp 5m
    """

  expect_output("play - --scores", input, """
    Message 1, pack to camp: The truck is not in range
      Not delivered, and still held by pack
        day 2 11:00  written on pack

    Delivered 0 of 1 message. 0 handoffs to carriers, 0 evictions.

    Each row's score (and meetings) for each column, at day 5 09:05:
              truck      camp      pack
    truck         -  3402 (3)  1461 (1)
    camp   3402 (3)         -  2475 (2)
    pack   1860 (1)  2475 (2)         -
    """)
}

test "an empty season has only totals" with scenarios {
  expect_output("play -", "", "Delivered 0 of 0 messages. 0 handoffs to carriers, 0 evictions.")
}

test "a season that's wrong exits with 1, and one that can't be read with 2" with scenarios {
  expect_bad_season("radio a\n1 06:00 send a b\n", "line 2: radio b hasn't been declared")
  expect_bad_command("play x", "\"x\": no such file or folder")
  with_tool(() => {
    scenarios.write_file("binary", [u8(0xff)])
    expect run_command("play binary") == refusal(1, "the season isn't UTF-8 text")
  })
}

test "a season may use the last minute of day 3660, and no more" with scenarios {
  input = "radio a\nradio b\n3660 23:59 send a b Last call\n3660 23:59 meet a b 1m\n"
  expect_output("play - --scores", input, """
    Message 1, a to b: Last call
      Delivered in 0m by a > b
        day 3660 23:59  written on a
      * day 3660 23:59  a (3000) delivered it
        day 3660 23:59  a got the receipt and dropped it

    Delivered 1 of 1 message, with a median wait of 0m. 0 handoffs to carriers, 0 evictions.

    Each row's score (and meetings) for each column, at day 3661 00:00:
              a         b
    a         -  3000 (1)
    b  3000 (1)         -
    """)

  too_long = "radio a\nradio b\n1 09:00 send a b\n3660 23:59 meet a b 2m\n"
  expect_bad_season(too_long, "line 4: a season has to end by day 3660")
}

test "a reader that goes away ends the tool with 141" with scenarios {
  with_tool(() => {
    process = start_command("play season")
    process.close_output()
    expect process.wait_for_exit(1m) == 141
  })
}

test "a made-up season can be played" with scenarios {
  with_tool(() => {
    made_up = run_command("sample --days 5 --seed 7").stdout
    expect made_up.starts_with("radio town room 40\n") and made_up.contains("\n5 ")
    played = run_command("play -", input: made_up)
    expect played.exit_code == 0 and played.stdout.starts_with("Message 1, ")
  })
}

test "a made-up season has from 0 to 3650 days" with scenarios {
  with_tool(() => {
    expect run_command("sample --days 3650").stdout.contains("\n3650 ")
  })

  for days in [-1, 3651, 70_000] {
    expect_bad_command("sample --days {days}", "--days must be 0 to 3650 (see --help)")
  }
}

// Some of these differ only in their sign or their high bits.
const seeds: List<Int> = [
  0,
  1,
  2,
  3,
  -1,
  -2,
  257,
  65_537,
  (1 << 32) + 1,
  Int.max_value(),
  Int.min_value(),
]

// Returns the output of a command for each seed, and expects it to repeat, with 1 as the default.
fn output_by_seed(command: Str, input: Str) -> List<Text> {
  outputs = seeds.map(seed => run_command("{command} --seed={seed}", input: input).stdout)
  for index, seed in seeds {
    expect run_command("{command} --seed={seed}", input: input)
      == CommandResult { stdout: outputs[index] }
  }

  expect run_command(command, input: input).stdout == outputs[1]
  outputs
}

test "each seed loses packets in its own way, which it repeats" with scenarios {
  input = "radio town\nradio camp\n1 06:00 meet town camp 1d loss 70%\n"
    + "1 06:00 send town camp\n".repeat(20)

  with_tool(() => {
    outputs = output_by_seed("play -", input)
    expect Set.of(outputs).size == seeds.size

    given = season.parse(input)
    expect outputs == seeds.map(seed => report.messages_text(given, replay.play(given, seed)))
  })
}

test "each seed makes up its own season, of the length that's asked for" with scenarios {
  with_tool(() => {
    outputs = output_by_seed("sample --days 3", "")
    expect Set.of(outputs).size == seeds.size
    expect outputs == seeds.map(seed => sample.season_text(3, seed))
    expect run_command("sample").stdout == sample.season_text(30, 1)
  })
}

test "--expire gives a message a deadline, which is from 1m to 3660d after it's written"
    with scenarios {
  input = "radio town\nradio camp\n1 09:00 send town camp Hello\n1 09:01 meet town camp 1m\n"
  expect_first_story("play - --expire 1m", input, """
    Message 1, town to camp, due before day 1 09:01: Hello
      Missed its deadline
        day 1 09:00  written on town
        day 1 09:01  town dropped it at its deadline
    """)

  with_tool(() => {
    expect run_command("play - --expire 3660d", input: input).stdout
      .starts_with("Message 1, town to camp, due before day 3661 09:00: Hello\n  Delivered in 1m ")
  })

  problem = "--expire must be a length from 1m to 3660d (see --help)"
  for length in ["3661d", "0m", "90s", "6"] {
    expect_bad_command("play season --expire {length}", problem)
  }
}

test "a meeting in the minute of the deadline is too late, and even a radio that's off drops it"
    with scenarios {
  input = """
    radio town
    radio truck
    radio pack
    radio camp
    1 06:00 meet truck camp 5m
    1 06:00 meet pack camp 5m
    1 07:00 urgent town camp 2h One minute late
    1 07:00 urgent town camp 121m Just in time
    1 07:10 meet town truck 1m
    1 07:10 meet town pack 1m
    1 08:00 off pack 3h
    1 09:00 meet truck camp 5m
    """

  expect_output("play -", input, """
    Message 1, town to camp, urgent, due before day 1 09:00: One minute late
      Missed its deadline
        day 1 07:00  written on town
        day 1 07:10  town (452) copied it to truck (2970)
        day 1 07:10  town (452) copied it to pack (2970)
        day 1 09:00  town dropped it at its deadline
        day 1 09:00  truck dropped it at its deadline
        day 1 09:00  pack dropped it at its deadline

    Message 2, town to camp, urgent, due before day 1 09:01: Just in time
      Delivered in 2h 0m by town > truck > camp
        day 1 07:00  written on town
      * day 1 07:10  town (452) copied it to truck (2970)
        day 1 07:10  town (452) copied it to pack (2970)
      * day 1 09:00  truck (5037) delivered it
        day 1 09:00  truck got the receipt and dropped it
        day 1 09:01  town dropped it at its deadline
        day 1 09:01  pack dropped it at its deadline

    Delivered 1 of 2 messages, with a median wait of 2h 0m. 4 handoffs to carriers, 0 evictions.
    Urgent: delivered 1 of 2, with a median wait of 2h 0m. 1 missed.
    Ordinary: delivered 0 of 0. 0 missed.
    """)
}

test "a wipe comes before a deadline, and one after the season's end never comes" with scenarios {
  input = """
    radio town
    radio truck
    radio camp
    1 06:00 meet truck camp 5m
    1 07:00 urgent town camp 1h
    1 07:10 meet town truck 1m
    1 08:00 wipe truck
    1 08:30 urgent town camp 90m Due as the season ends
    1 08:30 urgent town camp 91m Due after it
    1 08:30 send town camp 2h urgent
    1 09:30 meet truck camp 30m
    """

  expect_output("play - --scores", input, """
    Message 1, town to camp, urgent, due before day 1 08:00
      Missed its deadline
        day 1 07:00  written on town
        day 1 07:10  town (445) copied it to truck (2970)
        day 1 08:00  truck was wiped and lost it
        day 1 08:00  town dropped it at its deadline

    Message 2, town to camp, urgent, due before day 1 10:00: Due as the season ends
      Missed its deadline
        day 1 08:30  written on town
        day 1 10:00  town dropped it at its deadline

    Message 3, town to camp, urgent, due before day 1 10:01: Due after it
      Not delivered, and still held by town
        day 1 08:30  written on town

    Message 4, town to camp: 2h urgent
      Not delivered, and still held by town
        day 1 08:30  written on town

    Delivered 0 of 4 messages. 1 handoff to carriers, 0 evictions.
    Urgent: delivered 0 of 3. 2 missed.
    Ordinary: delivered 0 of 1. 0 missed.

    Each row's score (and meetings) for each column, at day 1 10:00:
            town     truck      camp
    town       -  2910 (1)   430 (0)
    truck  0 (1)         -  3000 (2)
    camp   0 (0)  5037 (2)         -
    """)
}

test "--expire frees the room that stale mail takes, and urgent mail keeps its own deadline"
    with scenarios {
  input = """
    radio town
    radio truck room 1
    radio old_camp
    radio camp
    1 06:00 meet truck old_camp 5m
    1 07:00 meet truck old_camp 5m
    1 08:00 meet truck camp 5m
    1 09:00 send town old_camp They have moved
    1 09:10 meet town truck 5m
    1 12:00 send town camp Seedlings arrive on Friday
    1 12:00 urgent truck old_camp 1d Keeps its own deadline
    1 12:30 meet town truck 5m
    1 15:30 meet town truck 5m
    1 17:00 meet truck camp 5m
    1 19:00 meet town truck 5m
    """

  expect_output("play - --expire 6h", input, """
    Message 1, town to old_camp, due before day 1 15:00: They have moved
      Missed its deadline
        day 1 09:00  written on town
        day 1 09:10  town (746) copied it to truck (4977)
        day 1 15:00  town dropped it at its deadline
        day 1 15:00  truck dropped it at its deadline

    Message 2, town to camp, due before day 1 18:00: Seedlings arrive on Friday
      Delivered in 5h 0m by town > truck > camp
        day 1 12:00  written on town
      * day 1 15:30  town (896) copied it to truck (2793)
      * day 1 17:00  truck (4915) delivered it
        day 1 17:00  truck got the receipt and dropped it
        day 1 18:00  town dropped it at its deadline

    Message 3, truck to old_camp, urgent, due before day 2 12:00: Keeps its own deadline
      Not delivered, and still held by truck
        day 1 12:00  written on truck

    Delivered 1 of 3 messages, with a median wait of 5h 0m. 2 handoffs to carriers, 0 evictions.
    Urgent: delivered 0 of 1. 0 missed.
    Ordinary: delivered 1 of 2, with a median wait of 5h 0m. 1 missed.
    """)
}

test "an urgent message needs a length" with scenarios {
  input = "radio town\nradio camp\n1 09:00 urgent town camp Bear on the east block\n"
  expect_bad_season(input, "line 3: expected a length from 1m to 3660d")
}

test "--expire adds no totals to a season that has no messages" with scenarios {
  totals = "Delivered 0 of 0 messages. 0 handoffs to carriers, 0 evictions."
  expect_output("play - --expire 1h", "radio town", totals)
}

test "an urgent message evicts an ordinary one that has a better score" with scenarios {
  input = """
    radio town
    radio truck room 1
    radio camp
    radio pack
    1 06:00 meet truck pack 10m
    1 08:00 meet truck camp 10m
    1 09:00 meet truck camp 10m
    1 15:00 send town camp Seedlings arrive on Friday
    1 15:30 meet town truck 5m
    1 16:00 urgent town pack 2d Bear on the east block
    1 17:00 meet town truck 20m
    2 06:00 meet truck pack 10m
    2 09:00 meet truck camp 30m
    """

  expect_output("play -", input, """
    Message 1, town to camp: Seedlings arrive on Friday
      Not delivered, and still held by town
        day 1 15:00  written on town
        day 1 15:30  town (716) copied it to truck (4779)
        day 1 17:00  truck (4683) evicted it for urgent message 2 (2681)

    Message 2, town to pack, urgent, due before day 3 16:00: Bear on the east block
      Delivered in 14h 0m by town > truck > pack
        day 1 16:00  written on town
      * day 1 17:00  town (678) copied it to truck (2681)
      * day 2 06:00  truck (4643) delivered it
        day 2 06:00  truck got the receipt and dropped it

    Delivered 1 of 2 messages, with a median wait of 14h 0m. 2 handoffs to carriers, 1 eviction.
    Urgent: delivered 1 of 1, with a median wait of 14h 0m. 0 missed.
    Ordinary: delivered 0 of 1. 0 missed.
    """)
}

test "urgent messages rank by score, and are copied only to a better carrier" with scenarios {
  input = """
    radio town
    radio truck room 2
    radio camp
    radio pack
    radio ana
    1 05:00 meet truck pack 5m
    1 06:00 meet truck camp 5m
    1 06:30 meet truck camp 5m
    1 07:00 urgent town pack 1d First
    1 07:00 urgent town pack 1d Second
    1 07:10 meet town truck 1m
    1 07:20 urgent town pack 1d Only ties
    1 07:20 urgent town camp 1d Scores higher
    1 07:30 meet town truck 1m
    1 07:40 meet ana camp 5m
    1 08:00 meet ana camp 5m
    1 08:20 meet ana camp 5m
    1 08:30 urgent ana camp 1d The truck is no better
    1 08:40 meet ana truck 1m
    """

  expect_output("play -", input, """
    Message 1, town to pack, urgent, due before day 2 07:00: First
      Not delivered, and still held by town
        day 1 07:00  written on town
        day 1 07:10  town (441) copied it to truck (2940)
        day 1 07:30  truck (2940) evicted it for urgent message 4 (5049)

    Message 2, town to pack, urgent, due before day 2 07:00: Second
      Not delivered, and still held by town, truck
        day 1 07:00  written on town
        day 1 07:10  town (441) copied it to truck (2940)

    Message 3, town to pack, urgent, due before day 2 07:20: Only ties
      Not delivered, and still held by town
        day 1 07:20  written on town

    Message 4, town to camp, urgent, due before day 2 07:20: Scores higher
      Not delivered, and still held by town, truck, ana
        day 1 07:20  written on town
        day 1 07:30  town (1287) copied it to truck (5049)
        day 1 08:40  truck (4998) copied it to ana (6555)

    Message 5, ana to camp, urgent, due before day 2 08:30: The truck is no better
      Not delivered, and still held by ana
        day 1 08:30  written on ana

    Delivered 0 of 5 messages. 4 handoffs to carriers, 1 eviction.
    Urgent: delivered 0 of 5. 0 missed.
    Ordinary: delivered 0 of 0. 0 missed.
    """)
}

test "an urgent message evicts one at 10000, which is copied again at the deadline" with scenarios {
  input = """
    radio town
    radio mast room 1
    radio camp
    radio pack
    1 06:00 meet mast pack 5m
    1 07:00 meet mast camp 5h
    1 08:00 send town camp Send the tallies
    1 08:00 urgent town pack 107m Back to camp
    1 08:10 meet town mast 3h
    """

  expect_output("play - --scores", input, """
    Message 1, town to camp: Send the tallies
      Delivered in 1h 48m by town > mast > camp
        day 1 08:00  written on town
        day 1 08:10  town (450) copied it to mast (10000)
        day 1 08:10  mast (10000) evicted it for urgent message 2 (2940)
      * day 1 09:47  town (450) copied it to mast (10000)
      * day 1 09:48  mast (3000) delivered it
        day 1 09:48  mast got the receipt and dropped it
        day 1 09:49  town got the receipt and dropped it

    Message 2, town to pack, urgent, due before day 1 09:47: Back to camp
      Missed its deadline
        day 1 08:00  written on town
        day 1 08:10  town (441) copied it to mast (2940)
        day 1 09:47  town dropped it at its deadline
        day 1 09:47  mast dropped it at its deadline

    Delivered 1 of 2 messages, with a median wait of 1h 48m. 3 handoffs to carriers, 1 eviction.
    Urgent: delivered 0 of 1. 1 missed.
    Ordinary: delivered 1 of 1, with a median wait of 1h 48m. 0 missed.

    Each row's score (and meetings) for each column, at day 1 12:00:
              town      mast      camp      pack
    town         -  2970 (1)   445 (0)   422 (0)
    mast  2970 (1)         -  3000 (1)  2822 (1)
    camp   445 (0)  3000 (1)         -   422 (0)
    pack     0 (0)  2822 (1)     0 (0)         -
    """)
}

test "a share leaves room on a truck for another destination" with scenarios {
  input = """
    radio town
    radio truck room 3 share 2
    radio camp
    radio pack
    1 08:00 meet truck pack 5m
    1 09:00 meet truck camp 5m
    1 16:00 send town camp Pay slip 1
    1 16:00 send town camp Pay slip 2
    1 16:00 send town camp Pay slip 3
    1 16:00 send town pack Your boots came
    1 17:00 meet town truck 10m
    2 08:00 meet truck pack 5m
    2 09:00 meet truck camp 5m
    """

  expect_output("play -", input, """
    Message 1, town to camp: Pay slip 1
      Delivered in 17h 0m by town > truck > camp
        day 1 16:00  written on town
      * day 1 17:00  town (414) copied it to truck (2765)
      * day 2 09:00  truck (4643) delivered it
        day 2 09:00  truck got the receipt and dropped it

    Message 2, town to camp: Pay slip 2
      Delivered in 17h 0m by town > truck > camp
        day 1 16:00  written on town
      * day 1 17:00  town (414) copied it to truck (2765)
      * day 2 09:00  truck (4643) delivered it
        day 2 09:00  truck got the receipt and dropped it

    Message 3, town to camp: Pay slip 3
      Not delivered, and still held by town
        day 1 16:00  written on town

    Message 4, town to pack: Your boots came
      Delivered in 16h 0m by town > truck > pack
        day 1 16:00  written on town
      * day 1 17:00  town (410) copied it to truck (2737)
      * day 2 08:00  truck (4643) delivered it
        day 2 08:00  truck got the receipt and dropped it

    Delivered 3 of 4 messages, with a median wait of 17h 0m. 3 handoffs to carriers, 0 evictions.
    """)
}

test "a full radio evicts only for a destination that's below its share" with scenarios {
  input = """
    radio town
    radio truck room 4 share 2
    radio camp
    radio pack
    radio mill
    1 07:00 meet truck pack 5m
    1 08:00 meet truck mill 5m
    1 09:00 meet truck camp 5m
    1 10:00 send town pack
    1 10:00 send town pack
    1 10:00 send town camp
    1 10:00 send town camp
    1 10:00 send town camp
    1 10:00 send town mill
    1 11:00 meet town truck 5m
    """

  expect_output("play -", input, """
    Message 1, town to pack
      Not delivered, and still held by town
        day 1 10:00  written on town
        day 1 11:00  town (432) copied it to truck (2880)
        day 1 11:00  truck (2880) evicted it for message 6 (2910)

    Message 2, town to pack
      Not delivered, and still held by town, truck
        day 1 10:00  written on town
        day 1 11:00  town (432) copied it to truck (2880)

    Message 3, town to camp
      Not delivered, and still held by town, truck
        day 1 10:00  written on town
        day 1 11:00  town (441) copied it to truck (2940)

    Message 4, town to camp
      Not delivered, and still held by town, truck
        day 1 10:00  written on town
        day 1 11:00  town (441) copied it to truck (2940)

    Message 5, town to camp
      Not delivered, and still held by town
        day 1 10:00  written on town

    Message 6, town to mill
      Not delivered, and still held by town, truck
        day 1 10:00  written on town
        day 1 11:00  town (436) copied it to truck (2910)

    Delivered 0 of 6 messages. 5 handoffs to carriers, 1 eviction.
    """)
}

test "a share doesn't limit a radio's own messages, or mail for it" with scenarios {
  input = """
    radio town
    radio truck share 1
    radio camp
    1 09:00 meet truck camp 5m
    1 10:00 send truck camp
    1 10:00 send truck camp
    1 10:00 send town truck
    1 10:00 send town truck
    1 10:00 send town camp
    1 10:00 send town camp
    1 11:00 meet town truck 5m
    """

  expect_output("play -", input, """
    Message 1, truck to camp
      Not delivered, and still held by truck
        day 1 10:00  written on truck

    Message 2, truck to camp
      Not delivered, and still held by truck
        day 1 10:00  written on truck

    Message 3, town to truck
      Delivered in 1h 0m by town > truck
        day 1 10:00  written on town
      * day 1 11:00  town (3000) delivered it
        day 1 11:00  town got the receipt and dropped it

    Message 4, town to truck
      Delivered in 1h 0m by town > truck
        day 1 10:00  written on town
      * day 1 11:00  town (3000) delivered it
        day 1 11:00  town got the receipt and dropped it

    Message 5, town to camp
      Not delivered, and still held by town, truck
        day 1 10:00  written on town
        day 1 11:00  town (441) copied it to truck (2940)

    Message 6, town to camp
      Not delivered, and still held by town
        day 1 10:00  written on town

    Delivered 2 of 6 messages, with a median wait of 1h 0m. 1 handoff to carriers, 0 evictions.
    """)
}

test "a place that a delivery frees is taken in that minute" with scenarios {
  input = """
    radio town
    radio mast room 5 share 1
    radio camp
    1 06:00 meet mast camp 2h
    1 06:30 send town camp
    1 06:30 send town camp
    1 06:30 send town camp
    1 07:00 meet town mast 10m
    """

  expect_output("play -", input, """
    Message 1, town to camp
      Delivered in 31m by town > mast > camp
        day 1 06:30  written on town
      * day 1 07:00  town (450) copied it to mast (10000)
      * day 1 07:01  mast (3000) delivered it
        day 1 07:01  mast got the receipt and dropped it
        day 1 07:02  town got the receipt and dropped it

    Message 2, town to camp
      Delivered in 32m by town > mast > camp
        day 1 06:30  written on town
      * day 1 07:01  town (450) copied it to mast (10000)
      * day 1 07:02  mast (3000) delivered it
        day 1 07:02  mast got the receipt and dropped it
        day 1 07:03  town got the receipt and dropped it

    Message 3, town to camp
      Delivered in 33m by town > mast > camp
        day 1 06:30  written on town
      * day 1 07:02  town (450) copied it to mast (10000)
      * day 1 07:03  mast (3000) delivered it
        day 1 07:03  mast got the receipt and dropped it
        day 1 07:04  town got the receipt and dropped it

    Delivered 3 of 3 messages, with a median wait of 32m. 3 handoffs to carriers, 0 evictions.
    """)
}

test "a wipe leaves the share as it was declared" with scenarios {
  input = """
    radio town
    radio truck room 5 share 1
    radio camp
    1 08:00 wipe truck
    1 09:00 meet truck camp 5m
    1 10:00 send town camp
    1 10:00 send town camp
    1 11:00 meet town truck 5m
    """

  expect_output("play -", input, """
    Message 1, town to camp
      Not delivered, and still held by town, truck
        day 1 10:00  written on town
        day 1 11:00  town (441) copied it to truck (2940)

    Message 2, town to camp
      Not delivered, and still held by town
        day 1 10:00  written on town

    Delivered 0 of 2 messages. 1 handoff to carriers, 0 evictions.
    """)
}

test "a share may be larger than the room" with scenarios {
  input = """
    radio town
    radio truck room 2 share 9
    radio camp
    1 09:00 meet truck camp 5m
    1 10:00 send town camp
    1 10:00 send town camp
    1 10:00 send town camp
    1 11:00 meet town truck 5m
    """

  expect_output("play -", input, """
    Message 1, town to camp
      Not delivered, and still held by town, truck
        day 1 10:00  written on town
        day 1 11:00  town (441) copied it to truck (2940)

    Message 2, town to camp
      Not delivered, and still held by town, truck
        day 1 10:00  written on town
        day 1 11:00  town (441) copied it to truck (2940)

    Message 3, town to camp
      Not delivered, and still held by town
        day 1 10:00  written on town

    Delivered 0 of 3 messages. 2 handoffs to carriers, 0 evictions.
    """)
}

test "a share of 0 is a mistake in the season" with scenarios {
  input = "radio town\nradio truck room 4 share 0\n"
  expect_bad_season(input, "line 2: expected a number of messages after share, and at least 1")
}

test "a share that ordinary mail has filled doesn't shut out an urgent message" with scenarios {
  input = """
    radio town
    radio truck room 3 share 1
    radio camp
    1 09:00 meet truck camp 5m
    1 10:00 send town camp Pay slip 1
    1 10:00 send town camp Pay slip 2
    1 10:00 urgent town camp 1d Bear on the east block
    1 11:00 meet town truck 5m
    """

  expect_output("play -", input, """
    Message 1, town to camp: Pay slip 1
      Not delivered, and still held by town, truck
        day 1 10:00  written on town
        day 1 11:00  town (441) copied it to truck (2940)

    Message 2, town to camp: Pay slip 2
      Not delivered, and still held by town
        day 1 10:00  written on town

    Message 3, town to camp, urgent, due before day 2 10:00: Bear on the east block
      Not delivered, and still held by town, truck
        day 1 10:00  written on town
        day 1 11:00  town (441) copied it to truck (2940)

    Delivered 0 of 3 messages. 2 handoffs to carriers, 0 evictions.
    Urgent: delivered 0 of 1. 0 missed.
    Ordinary: delivered 0 of 2. 0 missed.
    """)
}

test "a place that a deadline frees is taken in that minute" with scenarios {
  input = """
    radio town
    radio truck room 5 share 1
    radio camp
    1 09:00 meet truck camp 5m
    1 10:00 meet town truck 2h
    1 10:20 send town camp Old tally
    1 10:50 send town camp New tally
    """

  expect_output("play - --expire 1h", input, """
    Message 1, town to camp, due before day 1 11:20: Old tally
      Missed its deadline
        day 1 10:20  written on town
        day 1 10:20  town (445) copied it to truck (2970)
        day 1 11:20  town dropped it at its deadline
        day 1 11:20  truck dropped it at its deadline

    Message 2, town to camp, due before day 1 11:50: New tally
      Missed its deadline
        day 1 10:50  written on town
        day 1 11:20  town (441) copied it to truck (2940)
        day 1 11:50  town dropped it at its deadline
        day 1 11:50  truck dropped it at its deadline

    Delivered 0 of 2 messages. 2 handoffs to carriers, 0 evictions.
    Urgent: delivered 0 of 0. 0 missed.
    Ordinary: delivered 0 of 2. 2 missed.
    """)
}

test "an urgent copy that's waiting at a share is made when any radio gives an ordinary one"
    with scenarios {
  giver = each("depot", "town")
  input = """
    radio depot
    radio town
    radio truck share 1
    radio camp
    radio pack
    1 05:00 meet truck camp 5m
    1 06:00 meet truck pack 50m
    1 06:00 meet truck depot 50m
    1 06:00 meet truck town 50m
    1 06:10 urgent town camp 2h Fire
    1 06:10 urgent town camp 2h Bear
    1 06:30 send {giver} pack Boots
    1 08:00 meet truck camp 20m
    """

  expect_output("play -", input, """
    Message 1, town to camp, urgent, due before day 1 08:10: Fire
      Delivered in 1h 50m by town > truck > camp
        day 1 06:10  written on town
      * day 1 06:10  town (445) copied it to truck (2970)
      * day 1 08:00  truck (5037) delivered it
        day 1 08:00  truck got the receipt and dropped it
        day 1 08:10  town dropped it at its deadline

    Message 2, town to camp, urgent, due before day 1 08:10: Bear
      Delivered in 1h 50m by town > truck > camp
        day 1 06:10  written on town
      * day 1 06:30  town (445) copied it to truck (2970)
      * day 1 08:00  truck (5037) delivered it
        day 1 08:00  truck got the receipt and dropped it
        day 1 08:10  town dropped it at its deadline

    Message 3, {giver} to pack: Boots
      Delivered in 1m by {giver} > truck > pack
        day 1 06:30  written on {giver}
      * day 1 06:30  {giver} (450) copied it to truck (10000)
      * day 1 06:31  truck (3000) delivered it
        day 1 06:31  truck got the receipt and dropped it
        day 1 06:32  {giver} got the receipt and dropped it

    Delivered 3 of 3 messages, with a median wait of 1h 50m. 3 handoffs to carriers, 0 evictions.
    Urgent: delivered 2 of 2, with a median wait of 1h 50m. 0 missed.
    Ordinary: delivered 1 of 1, with a median wait of 1m. 0 missed.
    """)
}

test "urgent copies get their second try in order, and under the usual rules" with scenarios {
  input = """
    radio town
    radio truck room 2 share 1
    radio camp
    radio pack
    1 08:00 meet truck camp 5m
    1 08:00 meet truck pack 5m
    1 09:00 meet town truck 50m
    1 09:00 urgent town camp 1d Fire
    1 09:00 urgent town camp 1d Bear
    1 09:00 urgent town camp 1d Flood
    1 09:30 send town pack Boots
    1 12:00 meet truck camp 5m
    """

  expect_output("play -", input, """
    Message 1, town to camp, urgent, due before day 2 09:00: Fire
      Delivered in 3h 0m by town > truck > camp
        day 1 09:00  written on town
      * day 1 09:00  town (445) copied it to truck (2970)
      * day 1 12:00  truck (5016) delivered it
        day 1 12:00  truck got the receipt and dropped it

    Message 2, town to camp, urgent, due before day 2 09:00: Bear
      Delivered in 3h 0m by town > truck > camp
        day 1 09:00  written on town
      * day 1 09:30  town (445) copied it to truck (2970)
      * day 1 12:00  truck (5016) delivered it
        day 1 12:00  truck got the receipt and dropped it

    Message 3, town to camp, urgent, due before day 2 09:00: Flood
      Not delivered, and still held by town
        day 1 09:00  written on town

    Message 4, town to pack: Boots
      Not delivered, and still held by town
        day 1 09:30  written on town
        day 1 09:30  town (445) copied it to truck (2970)
        day 1 09:30  truck (2970) evicted it for urgent message 2 (2970)

    Delivered 2 of 4 messages, with a median wait of 3h 0m. 3 handoffs to carriers, 1 eviction.
    Urgent: delivered 2 of 3, with a median wait of 3h 0m. 0 missed.
    Ordinary: delivered 0 of 1. 0 missed.
    """)
}

test "with --expire, the newest ordinary message is offered first" with scenarios {
  input = """
    radio town
    radio truck room 8 share 1
    radio camp
    1 00:00 meet truck camp 5m
    1 01:00 send town camp Early forecast
    1 05:00 send town camp Later forecast
    1 06:00 meet town truck 20m
    1 12:00 meet truck camp 20m
    """

  expect_output("play - --expire 10h", input, """
    Message 1, town to camp, due before day 1 11:00: Early forecast
      Missed its deadline
        day 1 01:00  written on town
        day 1 11:00  town dropped it at its deadline

    Message 2, town to camp, due before day 1 15:00: Later forecast
      Delivered in 7h 0m by town > truck > camp
        day 1 05:00  written on town
      * day 1 06:00  town (423) copied it to truck (2822)
      * day 1 12:00  truck (4857) delivered it
        day 1 12:00  truck got the receipt and dropped it

    Delivered 1 of 2 messages, with a median wait of 7h 0m. 1 handoff to carriers, 0 evictions.
    Urgent: delivered 0 of 0. 0 missed.
    Ordinary: delivered 1 of 2, with a median wait of 7h 0m. 1 missed.
    """)

  // Without it, the oldest still is.
  expect_output("play -", input, """
    Message 1, town to camp: Early forecast
      Delivered in 11h 0m by town > truck > camp
        day 1 01:00  written on town
      * day 1 06:00  town (423) copied it to truck (2822)
      * day 1 12:00  truck (4857) delivered it
        day 1 12:00  truck got the receipt and dropped it

    Message 2, town to camp: Later forecast
      Not delivered, and still held by town
        day 1 05:00  written on town

    Delivered 1 of 2 messages, with a median wait of 11h 0m. 1 handoff to carriers, 0 evictions.
    """)
}

test "with --expire, own and carried messages are offered together, by number" with scenarios {
  input = """
    radio town
    radio pack
    radio truck room 3
    radio camp
    1 01:00 meet pack camp 5m
    1 02:00 meet truck camp 5m
    1 03:00 send pack camp First
    1 04:00 send town camp Second
    1 05:00 send pack camp Third
    1 05:30 send town camp Fourth
    1 06:00 urgent town camp 1d Fire
    1 07:00 meet town pack 5m
    1 08:00 meet pack truck 5m
    1 09:00 meet truck camp 5m
    """

  expect_output("play - --expire 1d", input, """
    Message 1, pack to camp, due before day 2 03:00: First
      Not delivered, and still held by pack
        day 1 03:00  written on pack

    Message 2, town to camp, due before day 2 04:00: Second
      Not delivered, and still held by town, pack
        day 1 04:00  written on town
        day 1 07:00  town (423) copied it to pack (2822)

    Message 3, pack to camp, due before day 2 05:00: Third
      Delivered in 4h 0m by pack > truck > camp
        day 1 05:00  written on pack
      * day 1 08:00  pack (2793) copied it to truck (2822)
      * day 1 09:00  truck (4955) delivered it
        day 1 09:00  truck got the receipt and dropped it

    Message 4, town to camp, due before day 2 05:30: Fourth
      Delivered in 3h 30m by town > pack > truck > camp
        day 1 05:30  written on town
      * day 1 07:00  town (423) copied it to pack (2822)
      * day 1 08:00  pack (2793) copied it to truck (2822)
      * day 1 09:00  truck (4955) delivered it
        day 1 09:00  truck got the receipt and dropped it

    Message 5, town to camp, urgent, due before day 2 06:00: Fire
      Delivered in 3h 0m by town > pack > truck > camp
        day 1 06:00  written on town
      * day 1 07:00  town (423) copied it to pack (2822)
      * day 1 08:00  pack (2793) copied it to truck (2822)
      * day 1 09:00  truck (4955) delivered it
        day 1 09:00  truck got the receipt and dropped it

    Delivered 3 of 5 messages, with a median wait of 3h 30m. 6 handoffs to carriers, 0 evictions.
    Urgent: delivered 1 of 1, with a median wait of 3h 0m. 0 missed.
    Ordinary: delivered 2 of 4, with a median wait of 3h 30m. 0 missed.
    """)
}

test "with --expire, urgent messages are offered first, and the oldest of them first"
    with scenarios {
  input = """
    radio town
    radio truck room 2
    radio camp
    1 01:00 meet truck camp 5m
    1 02:00 urgent town camp 1d Fire
    1 03:00 urgent town camp 1d Bear
    1 04:00 urgent town camp 1d Flood
    1 05:00 send town camp Menu
    1 06:00 meet town truck 5m
    1 09:00 meet truck camp 5m
    """

  expect_output("play - --expire 1d", input, """
    Message 1, town to camp, urgent, due before day 2 02:00: Fire
      Delivered in 7h 0m by town > truck > camp
        day 1 02:00  written on town
      * day 1 06:00  town (427) copied it to truck (2851)
      * day 1 09:00  truck (4935) delivered it
        day 1 09:00  truck got the receipt and dropped it

    Message 2, town to camp, urgent, due before day 2 03:00: Bear
      Delivered in 6h 0m by town > truck > camp
        day 1 03:00  written on town
      * day 1 06:00  town (427) copied it to truck (2851)
      * day 1 09:00  truck (4935) delivered it
        day 1 09:00  truck got the receipt and dropped it

    Message 3, town to camp, urgent, due before day 2 04:00: Flood
      Not delivered, and still held by town
        day 1 04:00  written on town

    Message 4, town to camp, due before day 2 05:00: Menu
      Not delivered, and still held by town
        day 1 05:00  written on town

    Delivered 2 of 4 messages, with a median wait of 6h 0m. 2 handoffs to carriers, 0 evictions.
    Urgent: delivered 2 of 3, with a median wait of 6h 0m. 0 missed.
    Ordinary: delivered 0 of 1. 0 missed.
    """)
}
