// Measures how often a lossy link loses each kind of packet, and that it tries again each minute.
// The seed is fixed, since any random sample may now and then be far from its mean.
import ./journal { Happening, Journal }
import ./minutes
import ./replay
import ./score_book { RadioId }
import ./season

const town = RadioId(0)
const camp = RadioId(2)
const days = 2000
const losses: List<Int> = [0, 1, 10, 30, 60, 90, 99, 100]

// Plays the same events on each of many days. Wipes come first, so that the days are alike.
fn played_daily(events: [Str]) -> Journal {
  wipes: List<Str> = ["05:00 wipe town", "05:00 wipe truck", "05:00 wipe camp"]
  var text = "radio town\nradio truck\nradio camp\n"
  for day in 1..=days {
    for event in wipes + events { text.add("{day} {event}\n") }
  }

  replay.play(season.parse(text), 7).journal
}

// Returns how many messages had such a thing happen in the first `tries` minutes from 06:00.
fn Journal.count_within(self, tries: Int, is_wanted: fn(Happening) -> Bool) -> Int {
  @stories.count(story => story.entries.any(entry => {
    is_wanted(entry.happening) and entry.at % minutes.per_day < 6 * 60 + tries
  }))
}

// Returns the chance that, in at least one of the tries, all of the packets arrive.
fn chance(loss: Int, packets: Int, tries: Int) -> F64 {
  in_one_try = (1.0 - F64(loss) / 100.0).powi(packets)
  1.0 - (1.0 - in_one_try).powi(tries)
}

// Expects a count of days to be within four standard deviations of what its chance gives.
fn expect_about(count: Int, daily_chance: F64) {
  mean = F64(days) * daily_chance
  expect (F64(count) - mean).abs() <= 4.0 * (mean * (1.0 - daily_chance)).sqrt()
}

test "a Hello is lost at the link's rate in each direction, and is sent again each minute" {
  loss = each(losses)
  tries = each(1, 5)
  meetings = played_daily(["06:00 meet town camp {tries}m loss {loss}%"]).meetings
  expect_about(meetings.get((town, camp)) else 0, chance(loss, 1, tries))
  expect_about(meetings.get((camp, town)) else 0, chance(loss, 1, tries))
}

test "a delivery needs a Hello and the message to arrive, and its receipt is a third packet" {
  loss = each(losses)
  journal = played_daily(["05:30 send town camp", "06:00 meet town camp 5m loss {loss}%"])
  for tries in 1..=5 {
    expect_about(journal.count_within(tries, it => it is :delivered(_)), chance(loss, 2, tries))
  }

  expect_about(journal.count_within(1, it => it is :dropped_on_receipt(_)), chance(loss, 3, 1))
}

test "a copy needs a Summary and the message to arrive, and is tried again each minute" {
  loss = each(losses)
  journal = played_daily([
    "05:10 meet truck camp 1m",
    "05:30 send town camp",
    "06:00 meet town truck 5m loss {loss}%",
  ])

  for tries in 1..=5 {
    expect_about(journal.count_within(tries, it => it is :copied(_)), chance(loss, 2, tries))
  }
}

test "contacts that overlap lose packets at the lowest of their rates" {
  (first, second) = each((30, 80), (80, 30))
  journal = played_daily([
    "06:00 meet town camp 1m loss {first}%",
    "06:00 meet camp town 1m loss {second}%",
  ])

  expect_about(journal.meetings.get((town, camp)) else 0, chance(30, 1, 1))
}
