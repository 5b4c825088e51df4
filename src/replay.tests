import random
import ./journal { Entry }
import ./score_book { RadioId }
import ./season { Lifetime }

const cast = "radio town\nradio truck room 1\nradio camp\nradio pack\n"
const town = RadioId(0)
const truck = RadioId(1)
const camp = RadioId(2)
const pack = RadioId(3)

fn played(lines: [Str], seed: Int = 1, expire: Str = "") -> Network {
  play(season.parse(cast + lines.join("\n"), Lifetime.read(expire)), seed)
}

// Returns the minutes that aren't skipped.
fn minutes_played(text: Str, seed: Int, expire: Str = "") -> List<Minute> {
  var times = List<Minute>()
  _ = play_watched(season.parse(text, Lifetime.read(expire)), seed, network => {
    times.push(network.now)
  })

  times
}

// Returns the radios that a message went through before its destination, if it arrived.
fn Network.carriers(self, message: Int) -> List<RadioId>? {
  (_, delivery) = try @journal.stories[message].first_delivery()
  delivery.path.map(hop => hop.taker)
}

fn Network.held_counts(self) -> List<Int> { @radios.map(radio => radio.bag.held_ids().size) }

test "a truck that has been to the camp takes the mail, and brings the receipt back" {
  network = played([
    "1 06:00 meet truck camp 5m",
    "1 07:00 send town camp",
    "1 08:00 meet town pack 5m",
    "1 09:00 meet town truck 5m",
    "1 10:00 meet truck camp 5m",
    "1 11:00 meet town truck 5m",
  ])

  expect network.carriers(0) == [truck]
  expect network.held_counts() == [0, 0, 0, 0]
  expect network.now == 11 * 60 + 5
}

test "a borrowed score draws a message to a carrier that has never met the camp" {
  network = played([
    "1 06:00 meet pack camp 5m",
    "1 07:00 meet truck pack 5m",
    "1 08:00 send town camp",
    "1 09:00 meet town truck 5m",
    "1 10:00 meet truck pack 5m",
    "1 11:00 meet pack camp 5m",
  ])

  expect network.carriers(0) == [truck, pack]
}

test "a message that's written during a meeting goes at once" {
  network = played(["1 06:00 meet town camp 3h", "1 07:17 send town camp"])
  expect network.journal.stories[0].first_delivery() is some((at, _)) and at == 7 * 60 + 17
}

test "a link that's up for months is still a way to the camp" {
  network = played([
    "1 06:00 meet pack camp 100d",
    "1 06:00 meet truck pack 100d",
    "90 07:00 send town camp",
    "90 08:00 meet town truck 1m",
  ])

  expect network.carriers(0) == [truck, pack]
}

test "a copy is made in the minute that a link comes, whichever radio was declared first" {
  mast = each("town", "pack")
  (change, minute) = each(
    ("1 08:37 meet {mast} camp 5m", 37),
    ("1 08:00 meet {mast} camp 1h\n1 08:10 off camp 9m", 19),
    ("1 08:00 meet {mast} camp 1h\n1 08:10 off camp 15m", 25),
    ("1 08:00 meet {mast} camp 10m\n1 08:18 meet {mast} camp 5m", 18),
  )

  network = played([
    "1 06:00 meet truck camp 5m",
    "1 07:00 meet truck camp 5m",
    "1 08:11 send truck camp",
    "1 08:12 meet truck {mast} 40m",
    change,
  ])

  expect network.journal.stories[0].entries[0] is Entry { at, happening: :copied(hop) }
    and (at, hop.taker_score) == (8 * 60 + minute, 10_000)
}

test "a message that a lossy link didn't deliver is passed on in the minute that the link goes" {
  lines = [
    "1 05:00 meet truck camp 5m",
    "1 05:30 meet truck camp 5m",
    "1 08:00 meet town camp 1m",
    "1 08:00 meet town camp 30m loss 40%",
    "1 08:05 meet town truck 45m",
    "1 08:28 send town camp",
  ]

  var passed_on = 0
  for seed in 0..100 {
    first = played(lines, seed).journal.stories[0].entries[0]
    if first.happening is :delivered(_) { continue }
    expect first.happening is :copied(hop) and (hop.at, hop.giver_score) == (8 * 60 + 30, 3000)
    passed_on += 1
  }

  expect passed_on > 20
}

test "a full radio evicts a message in the minute that it leaves its destination's range" {
  network = played([
    "1 05:00 meet truck pack 5m",
    "1 05:30 meet truck pack 5m",
    "1 08:00 meet truck camp 31m",
    "1 08:20 meet town truck 30m",
    "1 08:30 send town camp",
    "1 08:30 send town pack",
  ])

  expect network.journal.stories[0].entries[1] is Entry { at, happening: :evicted(eviction) }
    and (at, eviction.score) == (8 * 60 + 31, 3000)
}

test "flickering and overlapping contacts are one meeting" {
  network = played([
    "1 06:00 meet town truck 1m",
    "1 06:11 meet truck town 30m",
    "1 06:12 meet town truck 1m",
    "1 06:51 meet town truck 1m",
  ])

  expect network.journal.meetings == Map.of_pairs([((town, truck), 1), ((truck, town), 1)])
  expect network.radios[0].book.score(truck) == 3000
}

test "a full truck evicts the message that it's less likely to deliver" {
  network = played([
    "1 05:00 meet truck pack 5m",
    "1 06:00 meet truck camp 5m",
    "1 07:00 send town pack",
    "1 08:00 send town camp",
    "1 09:00 meet town truck 5m",
    "1 10:00 meet truck pack 5m",
    "1 11:00 meet truck camp 5m",
  ])

  expect network.carriers(0) is none and network.carriers(1) == [truck]
  expect network.held_counts() == [2, 0, 0, 0]
}

test "a carrier that has the receipt isn't given the message again" {
  network = played([
    "1 05:00 meet truck camp 5m",
    "1 06:00 send town camp",
    "1 07:00 meet town truck 5m",
    "1 08:00 meet truck camp 5m",
    "1 09:00 meet pack camp 5m",
    "1 10:00 meet town pack 5m",
  ])

  expect network.journal.stories[0].entries.count(entry => entry.happening is :copied(_)) == 1
  expect network.held_counts() == [0, 0, 0, 0]
}

test "an empty season, and one far in the future, end at once" {
  expect play(season.parse(""), 1).now == 0

  events = "1 06:00 send town camp\n3660 06:00 meet town camp 1m"
  expect played([events]).carriers(0) == [] and minutes_played(cast + events, 1).size == 3
}

test "a lossy link keeps trying, delivers once and is still one meeting" (seed: Int) {
  lines = [
    "1 00:00 meet truck camp 1h",
    "1 02:00 send town camp",
    "1 03:00 meet town truck 12h loss 60%",
    "1 16:00 meet truck camp 12h loss 60%",
  ]

  network = played(lines, seed)
  expect network.carriers(0) == [truck] and network.held_counts() == [1, 0, 0, 0]
  expect network.journal.stories[0].entries.size == 3  // It's copied, delivered and dropped.
  expect network.journal.meetings.get((town, truck)) == 1
}

test "a link that loses everything carries nothing, unless a better one overlaps it" {
  dead = ["1 05:00 send town camp", "1 06:00 meet town camp 1h loss 100%"]
  expect played(dead).carriers(0) is none and played(dead).journal.meetings.is_empty()
  expect played(dead + ["1 06:30 meet town camp 1m"]).carriers(0) == []
}

test "a contact that loses everything doesn't join meetings, and one that loses 99% does" {
  (loss, meetings, score) = each((100, 30, 6649), (99, 1, 3000))
  daily = List.filled_by(30, day => "{day + 1} 09:00 meet truck camp 30m")
  between = "1 09:30 meet truck camp 29d loss {loss}%"
  network = played([between, daily.join("\n")])
  expect network.journal.meetings.get((truck, camp)) == meetings
  expect network.radios[1].book.score(camp) == score
}

test "a radio that's off has no links, and keeps its messages" {
  network = played([
    "1 05:00 off town 2h",
    "1 05:30 send town camp",
    "1 06:00 off town 90m",
    "1 06:00 meet town camp 3h",
  ])

  expect network.journal.stories[0].first_delivery() is some((at, _)) and at == 7 * 60 + 30
}

test "a short outage is a flicker, and a long one ends the meeting" {
  network = played(["1 06:00 meet town camp 3h", "1 06:30 off camp 10m", "1 07:30 off camp 11m"])
  expect network.journal.meetings.get((town, camp)) == 2
}

test "a wiped carrier loses its messages and scores, and the writer's copy still arrives" {
  network = played([
    "1 05:00 meet truck camp 5m",
    "1 06:00 send town camp",
    "1 07:00 meet town truck 5m",
    "1 08:00 wipe truck",
    "1 09:00 meet truck pack 5m",
    "1 10:00 meet town camp 5m",
  ])

  expect network.journal.stories[0].entries[1].happening == :wiped(truck)
  expect network.radios[1].book.score(camp) == 0 and network.carriers(0) == []
}

test "a wipe during a meeting is a flicker to the other radio, and spares that minute's message" {
  network = played(["1 06:00 meet town camp 1h", "1 06:30 send town camp", "1 06:30 wipe town"])
  expect network.carriers(0) == []
  expect network.journal.meetings == Map.of_pairs([((town, camp), 2), ((camp, town), 1)])
  expect network.radios[0].book.score(camp) == 3000 and network.radios[2].book.score(town) == 3000
}

test "a copy that a deadline makes room for is made in that minute, in a quiet meeting" {
  lines = [
    "1 05:00 meet truck camp 5m",
    "1 06:07 send town camp",
    "1 06:10 meet town truck 3h",
    "1 06:30 send town camp",
  ]

  stories = played(lines, expire: "1h").journal.stories
  expect stories[1].entries[0] is Entry { at, happening: :copied(_) } and at == 7 * 60 + 7
}

test "a place that a receipt frees is taken in that minute, in a quiet meeting" {
  stories = played([
    "radio mast share 1",
    "1 05:00 meet mast camp 5m",
    "1 06:00 send pack camp",
    "1 06:00 meet pack mast 1m",
    "1 06:05 meet pack camp 1m",
    "1 06:10 send town camp",
    "1 06:10 meet town mast 3h",
    "1 06:40 meet pack mast 1m",
  ]).journal.stories

  expect stories[1].entries[0] is Entry { at, happening: :copied(_) } and at == 6 * 60 + 40
}

test "a destination that's over its share gets a place in the minute that it drops below it" {
  (lifetime, copied_at) = each(("19m", 6 * 60 + 50), ("49m", 6 * 60 + 50), ("54m", 6 * 60 + 55))
  lines = [
    "radio mast share 1",
    "1 05:00 meet mast camp 5m",
    "1 06:00 send town camp",
    "1 06:00 meet town mast 3h",
    "1 06:01 urgent town camp {lifetime}",
    "1 06:10 send town camp",
  ]

  stories = played(lines, expire: "50m").journal.stories
  expect stories[2].entries[0] is Entry { at, happening: :copied(_) } and at == copied_at
}

test "a truck goes on delivering a backlog that expires" {
  var text = "radio town\nradio truck room 8 share 6\nradio camp\n"
  for day in 1..=60 {
    for hour in 0..24 { text.add("{day} {hour}:00 send town camp\n") }
    text.add("{day} 06:00 meet town truck 20m\n{day} 12:00 meet truck camp 20m\n")
  }

  stories = play(season.parse(text, Lifetime.read("2d")), 1).journal.stories
  expect stories.count(story => story.first_delivery() is not none) == 354
}

test "a daily truck's places go to ordinary mail that will last the trip" (seed: Int) {
  var rng = random.new(seed)
  room = rng.between(1, 8)
  share = rng.between(1, 8)
  trip = rng.between(1, 17 * 60)
  lifetime = rng.between(1, 3 * minutes.per_day)
  departures = List.filled_by(8, day => day * minutes.per_day + 6 * 60)
  var text = "radio town\nradio truck room {room} share {share}\nradio camp\n"
  text.add("1 00:00 meet truck camp 1m\n")
  for at in departures {
    text.add("{minutes.text(at)} meet town truck 1m\n")
    text.add("{minutes.text(at + trip)} meet truck camp 1m\n")
  }

  for _ in 0..rng.below(200) {
    text.add("{minutes.text(rng.below(8 * minutes.per_day))} send town camp\n")
  }

  stories = play(season.parse(text, Lifetime { length: lifetime }), 1).journal.stories
  for at in departures {
    could_arrive = stories.count(story => {
      story.written_at <= at
        and story.written_at + lifetime > at + trip
        and not (story.first_delivery() is some((delivered_at, _)) and delivered_at < at)
    })

    arrived = stories.count(story => story.first_delivery()?.0 == at + trip)
    expect arrived == min(could_arrive, min(room, share))
  }
}

// Expects a season to play the minutes that a plainer one does, and also 06:30, when they differ.
fn expect_no_more_work(events: Str, expire: Str, plainer_events: Str, seed: Int) {
  expect Set.of(minutes_played(cast + events, seed, expire))
    == Set.of(minutes_played(cast + plainer_events, seed) + [6 * 60 + 30])
}

// Returns twelve lossy meetings, for the afternoon of a season that's about its morning.
fn later_meetings(pair: Str) -> Text {
  List.filled_by(12, hour => "1 {hour + 8}:00 meet {pair} 1m loss 50%\n").join("")
}

test "leaving a range that nobody has mail for wakes no link, and changes no score" (seed: Int) {
  lossy = "1 06:00 meet town truck 45m loss 20%\n" + later_meetings("town camp")
  left_early = lossy + "1 06:00 meet truck pack 30m"
  stayed = lossy + "1 06:00 meet truck pack 45m"
  expect_no_more_work(left_early, "", stayed, seed)
  expect played([left_early], seed).radios.map(radio => radio.book.known)
    == played([stayed], seed).radios.map(radio => radio.book.known)
}

test "a deadline that frees room that no copy waits for wakes no link, and changes no score" (
  seed: Int,
) {
  events = [
    "1 05:00 meet truck camp 5m",
    "1 05:30 send town camp",
    "1 05:30 meet town truck 1m",
    "1 06:00 meet town truck 45m loss 20%",
    later_meetings("town pack"),
  ].join("\n")

  expect_no_more_work(events, "1h", events, seed)
  dropped = played([events], seed, "1h")
  kept = played([events], seed)
  expect dropped.held_counts() == [0, 0, 0, 0] and kept.held_counts() == [1, 1, 0, 0]
  expect dropped.radios.map(radio => radio.book.known) == kept.radios.map(radio => radio.book.known)
}

test "a deadline that frees a share that no copy waits for wakes no link, and changes no step" (
  seed: Int,
) {
  events = [
    "1 05:00 meet mast camp 5m",
    "1 05:30 send town camp",
    "1 05:30 meet town mast 1m",
    "1 06:00 meet town mast 45m loss 20%",
    later_meetings("town pack"),
  ].join("\n")

  limited = "radio mast share 1\n{events}"
  unlimited = "radio mast\n{events}"
  expect_no_more_work(limited, "1h", unlimited, seed)
  expect played([limited], seed, "1h").journal == played([unlimited], seed, "1h").journal
}

test "mail that a carrier has no place for gives a lossy link no more minutes of work" (seed: Int) {
  var rng = random.new(seed)
  places = rng.between(1, 4)
  limit = each("room {places}", "share {places}")
  letter = each("1 01:00 send town camp\n", "1 01:00 urgent town camp 1d\n")
  filled = "radio town\nradio depot {limit}\nradio camp\n1 00:00 meet depot camp 1m\n"
    + letter.repeat(places)
    + "1 02:00 meet town depot 1m\n1 03:00 meet town depot 10h loss {rng.between(1, 99)}%\n"

  backlog = letter.repeat(rng.between(1, 100))
  expect minutes_played(filled + backlog, seed) == minutes_played(filled, seed)
}

test "a crowd's lossy links rest for most of the night" (seed: Int) {
  set_time_limit(120s)
  var rng = random.new(seed), text = ""
  worst = rng.between(1, 50)
  for a in 0..rng.between(2, 16) {
    text.add("radio r{a}\n")
    for b in 0..a {
      text.add("1 19:00 meet r{a} r{b} 10h loss {rng.between(0, worst)}%\n")
      if rng.chance(0.2) { text.add("1 18:00 send r{a} r{b}\n") }
    }
  }

  expect minutes_played(text, seed).size < 5 * minutes.per_hour
}
