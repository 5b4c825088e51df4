const town = RadioId(0)
const truck = RadioId(1)

test "a season is read, and its events are put in order" {
  season = parse("""
    # Comments and blank lines are skipped.
    radio town

    radio truck room 3
    2 06:30 meet truck town 20m loss 30%
    1 05:00 send truck town  Box #4   is short
    1 05:00 send town truck
    """)

  expect season.radios
    == [RadioSetup { name: "town", room: 20 }, RadioSetup { name: "truck", room: 3 }]
  expect season.events == [
    Event { at: 300, action: :send(Letter { from: truck, to: town, text: "Box #4 is short" }) },
    Event { at: 300, action: :send(Letter { from: town, to: truck, text: "" }) },
    Event {
      at: 1830,
      action: :meet(Contact { pair: Pair { first: town, second: truck }, until: 1850, loss: 30 }),
    },
  ]
}

test "a file that was saved on Windows is read" {
  expect parse("\u{feff}radio town\r\nradio truck\r\n").radios.size == 2
}

test "a file whose lines end in a lone CR is refused, even if it begins with a comment" {
  expect parse("# My season\rradio town\rradio camp\r1 06:00 send town camp\r") fails BadLine {
    number: 1,
    ..,
  }
}

// Returns what's wrong with a line that follows the declarations of a and b.
fn problem_with(line: Str) -> Text {
  _ = parse("radio a\nradio b\n{line}") catch e {
    expect e.number == 3
    return e.problem
  }

  "nothing"
}

// The characters at which Unicode says that a line must end.
const line_ends = "\n\u{b}\u{c}\r\u{85}\u{2028}\u{2029}"

test "a comment may hold any character but a line end, so it never hides the next line" {
  for code in 0..=0x10ffff {
    c = Char.of(u32(code)) else continue
    text = "# note{c}radio town"
    if c == '\n' {
      expect parse(text).radios.size == 1
    } else if line_ends.contains("{c}") {
      expect parse(text) fails BadLine { number: 1, .. }
    } else {
      expect parse(text).radios.is_empty()
    }
  }
}

test problem_with {
  "radio a"                               => "radio a is already declared"
  "radio c d"                             => "expected radio NAME [room COUNT] [share COUNT]"
  "radio c room -1"                       => "expected a number of messages after room"
  "hello"                                 => "expected radio NAME, or DAY HH:MM and what happens"
  "1 25:00 meet a b 5m"                   => "expected a day and a time, as in 1 06:30"
  "1 06:00 greet a b"                     => "expected meet, send, urgent, off or wipe"
  "1 06:00 off a"                         => "expected off RADIO LENGTH"
  "1 06:00 wipe a b"                      => "expected wipe RADIO"
  "1 06:00 meet a b"                      => "expected meet RADIO RADIO LENGTH [loss PERCENT]"
  "1 06:00 meet a b 5m loss 101%"         => "expected a loss from 0% to 100%"
  "1 06:00 meet a b 5m loss 30"           => "expected a loss from 0% to 100%"
  "1 06:00 meet a b 0m"                   => "expected a length, such as 20m, 3h or 2d"
  "1 06:00 meet a a 5m"                   => "expected two different radios"
  "1 06:00 meet a c 5m"                   => "radio c hasn't been declared"
  "1 06:00 send a"                        => "expected send FROM TO [TEXT]"
  "1 06:00 send b b"                      => "expected two different radios"
  "1 06:00 urgent a b"                    => "expected urgent FROM TO LENGTH [TEXT]"
  "1 06:00 urgent a a 2d"                 => "expected two different radios"
  "1 06:00 urgent a b Bear"               => "expected a length from 1m to 3660d"
  "1 06:00 urgent a b 0m"                 => "expected a length from 1m to 3660d"
  "1 06:00 urgent a b 3661d"              => "expected a length from 1m to 3660d"
  "1 06:00 send a b \u{1b}"               => "the line has a control character"
  "4294967295 23:59 meet a b 4294967295d" => "a season has to end by day 3660"
}

test "an event may last until the midnight that ends day 3660, and not a minute more" {
  (latest, too_late) = each(
    ("3660 23:59 send a b", "3661 00:00 send a b"),
    ("3660 23:59 urgent a b 3660d", "3661 00:00 urgent a b 1m"),
    ("3660 23:59 wipe a", "3661 00:00 wipe a"),
    ("3660 23:59 meet a b 1m", "3660 23:59 meet a b 2m"),
    ("3660 23:59 meet a b 1m", "3661 00:00 meet a b 1m"),
    ("3660 23:00 off a 1h", "3660 23:01 off a 1h"),
    ("1 00:00 meet a b 3660d", "1 00:01 meet a b 3660d"),
    ("1 00:00 meet a b 3660d loss 100%", "1 00:01 meet a b 3660d loss 100%"),
    ("7 06:00 send a b", "20270107 06:00 send a b"),
  )

  expect problem_with(latest) == "nothing"
  expect problem_with(too_late) == "a season has to end by day 3660"
}

fn room_and_share(line: Str) -> (Int, Int?) {
  setup = parse(line).radios[0]
  (setup.room, setup.share)
}

test room_and_share {
  "radio a"                 => (20, none)
  "radio a room 8"          => (8, none)
  "radio a share 5"         => (20, 5)
  "radio a room 8 share 6"  => (8, 6)
  "radio a room 0 share 01" => (0, 1)
  "radio share share 30"    => (20, 30)
}

test "a share comes once, after any room" {
  words = each("share", "share 2 room 4", "share 2 share 2", "room share 2", "room 4 share 2 3")
  expect problem_with("radio c {words}") == "expected radio NAME [room COUNT] [share COUNT]"
}

test "a share is written like a room, but is at least 1" {
  count = each("0", "00", "-1", "+1", "1.5", "50%", "two", "99999999999999999999")
  expect problem_with("radio c {each("", "room 4")} share {count}")
    == "expected a number of messages after share, and at least 1"
}

fn lifetime_minutes(word: Str) -> Int? { Lifetime.read(word)?.length }

test lifetime_minutes {
  "1m"          => 1
  "3660d"       => 5_270_400
  "87840h"      => 5_270_400
  "5270400m"    => 5_270_400
  "5270401m"    => none
  "87841h"      => none
  "3661d"       => none
  "4294967296d" => none
  "0m"          => none
  "+5m"         => none
  "90s"         => none
  "1h30m"       => none
  "20"          => none
  ""            => none
}
