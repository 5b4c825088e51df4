// Checks the rules on random seasons with every kind of fault, including partial packet loss.
import random
import ./journal { Entry, Eviction, Journal, Story }
import ./messages { Message, MessageId }
import ./radio { Radio }
import ./replay
import ./report
import ./score_book { RadioId }
import ./season { Lifetime }
import ./worlds { World, each_variation, radio_count, random_world }

// This checks that the journal could be true, without asking which packets were lost.
test "under every fault, a copy moves only over a live link from a radio that has it" (seed: Int) {
  set_time_limit(120s)
  world = each_variation(random_world(:busy, seed, [0, 30, 60, 90]), seed)
  network = replay.play(world.parsed(), seed)
  for story in network.journal.stories {
    // The handoffs that brought each radio its copy.
    var held = Map.of_pairs([(story.letter.from, List<RadioId>())])
    var arrived_at = Map<RadioId, Int>()  // A copy goes one hop in a minute.
    var is_delivered = false
    for entry in story.entries {
      minute = entry.at
      if story.letter.deadline is some(deadline) and minute >= deadline {
        expect minute == deadline and entry.happening is :wiped(_) | :dropped_at_deadline(_)
      }

      match entry.happening {
        :copied(hop) => {
          expect world.link(Int(hop.giver), Int(hop.taker), minute) is not none
          expect hop.taker_score > hop.giver_score and not held.has(hop.taker)
          expect held.has(hop.giver) and arrived_at.get(hop.giver) != minute
          held[hop.taker] = held[hop.giver] + [hop.taker]
          arrived_at[hop.taker] = minute
        }
        :delivered(delivery) => {
          expect world.link(Int(delivery.giver), Int(story.letter.to), minute) is not none
          expect held.get(delivery.giver) == delivery.path.map(hop => hop.taker)
          expect not is_delivered
            or world.plans.any(plan => plan.kind is :wipe and plan.a == Int(story.letter.to))
          is_delivered = true
        }
        :evicted(eviction) => {
          is_for_urgent = network.journal.stories[Int(eviction.newcomer)].letter.is_urgent
          expect eviction.is_newcomer_urgent == is_for_urgent
          expect (story.letter.is_urgent, eviction.score) < (is_for_urgent, eviction.newcomer_score)
          expect held.swap_remove(eviction.radio) is some(path) and not path.is_empty()
        }
        :dropped_on_receipt(radio) => expect is_delivered and held.swap_remove(radio) is not none
        :dropped_at_deadline(radio) => {
          expect story.letter.deadline == minute and held.swap_remove(radio) is not none
        }
        :wiped(radio) => expect held.swap_remove(radio) is not none
      }
    }
  }
}

const everyone: List<Int> = List.filled_by(radio_count, radio => radio)

// The radios as they were at the end of one minute.
data Frame {
  radios: List<Radio>,
  meetings: Map<(RadioId, RadioId), Int> = Map(),
  is_skipped: Bool = true,
}

// A played season, with a frame for every minute of it.
data Film { world: World, frames: List<Frame>, journal: Journal }

fn filmed(seed: Int) -> Film {
  world = random_world(:busy, seed, [0, 30, 60, 90, 100])
  film_of(each_variation(world, seed), seed)
}

fn film_of(world: World, seed: Int) -> Film {
  var latest = Frame { radios: List.filled_by(radio_count, index => Radio(RadioId(index), 0)) }
  var frames = List<Frame>()
  played = replay.play_watched(world.parsed(), seed, network => {
    frames.grow_to(network.now, latest)
    latest = Frame { radios: network.radios, meetings: network.journal.meetings }
    frames.push(Frame { ..latest, is_skipped: false })
  })

  expect frames.size == world.end() + 1
  Film { world, frames, journal: played.journal }
}

fn Film.is_wiped(self, radio: Int, now: Int) -> Bool {
  @world.plans.any(plan => plan.kind is :wipe and plan.a == radio and plan.at == now)
}

// Whether any packet could pass between two radios in this minute.
fn Film.can_talk(self, a: Int, b: Int, now: Int) -> Bool { @world.link(a, b, now) is not none }

// Returns what a score counts as for copying and evicting. Whether the link is up comes from the
// plans, and not from the radio.
fn Film.worth(self, radio: RadioId, now: Int, to: RadioId) -> Int {
  book = @frames[now].radios[Int(radio)].book
  is_counted = book.meetings.get(to) is some(meeting) and meeting.is_counted
  if is_counted and @can_talk(Int(radio), Int(to), now) { 10_000 } else { book.score(to) }
}

// Returns what decides an eviction. Whether the message is urgent comes from its letter, and not
// from the copy.
fn Film.rank(self, radio: RadioId, now: Int, message: Message) -> (Bool, Int) {
  (@journal.stories[Int(message.id)].letter.is_urgent, @worth(radio, now, message.destination))
}

// Whether the radio's share is a reason to have refused this message.
fn Film.is_over_share(self, radio: Radio, message: Message) -> Bool {
  share = @world.shares.get(Int(radio.id)) else return false
  cargo = radio.bag.cargo
  cargo.count(held => held.destination == message.destination) >= share
    and (not message.is_urgent or cargo.all(held => held.is_urgent))
}

// Expects a radio to have its share for this message's destination, or else to be full of messages
// that rank at least as high as this one.
fn Film.expect_no_room(self, radio: Radio, now: Int, message: Message) {
  if @is_over_share(radio, message) { return }
  expect radio.bag.cargo.size == @world.rooms[Int(radio.id)]
  expect radio.bag.cargo.all(held => @rank(radio.id, now, held) >= @rank(radio.id, now, message))
}

fn Film.is_overdue(self, id: Int, now: Int) -> Bool {
  @journal.stories[id].letter.deadline is some(deadline) and now >= deadline
}

fn Film.knows(self, radio: Int, now: Int, id: Int) -> Bool {
  @frames[now].radios[radio].bag.receipts.has(id)
}

// Whether the radio had the receipt before this minute's traffic.
fn Film.knew(self, radio: Int, now: Int, id: Int) -> Bool {
  now > 0 and @knows(radio, now - 1, id) and not @is_wiped(radio, now)
}

// Returns the messages that one radio should have offered another in this minute, and that the
// other still has neither a copy of nor a receipt for. Only a lack of room or a lost packet excuses
// that.
fn Film.unmade_copies(self, giver: Int, taker: Int, now: Int) -> List<Message> {
  radios = @frames[now].radios
  (radios[giver].bag.own() + radios[giver].bag.cargo).filter(message => {
    has_just_come = message.path.last()?.at == now
    is_better = @worth(RadioId(taker), now, message.destination)
      > @worth(RadioId(giver), now, message.destination)
    is_known = radios[taker].bag.holds(message.id) or @knows(taker, now, Int(message.id))
    is_better and not has_just_come and not is_known
  })
}

fn Film.played_minutes(self) -> List<Int> {
  List.filled_by(@frames.size, now => now).filter(now => not @frames[now].is_skipped)
}

test "under every fault, a receipt blocks copying, and is neither made up nor lost" (seed: Int) {
  set_time_limit(120s)
  film = filmed(seed)
  for id, story in film.journal.stories {
    destination = Int(story.letter.to)
    for entry in story.entries {
      // Receipts travel before copies do, so even one from this minute blocks a copy.
      if entry.happening is :copied(hop) {
        expect not film.knows(Int(hop.giver), entry.at, id)
        expect not film.knows(Int(hop.taker), entry.at, id)
      }

      if entry.happening is :delivered(delivery) {
        expect not film.knew(Int(delivery.giver), entry.at, id)
        expect not film.knew(destination, entry.at, id) and film.knows(destination, entry.at, id)
      }
    }

    for now in film.played_minutes() {
      is_delivered =
        story.entries.any(entry => entry.at == now and entry.happening is :delivered(_))
      for radio in everyone {
        if not film.knows(radio, now, id) {
          expect not film.knew(radio, now, id)
          continue
        }

        expect not film.frames[now].radios[radio].bag.holds(MessageId(id))
        expect film.knew(radio, now, id)
          or (radio == destination and is_delivered)
          or everyone.any(peer => {
            film.knows(peer, now, id) and film.can_talk(radio, peer, now)
          })
      }
    }
  }
}

test "under every fault, a radio stays within its room and keeps its own messages" (seed: Int) {
  set_time_limit(120s)
  film = filmed(seed)
  var written = List.filled(radio_count, List<Int>())
  for now in film.played_minutes() {
    for index, radio in film.frames[now].radios {
      if film.is_wiped(index, now) { written[index].clear() }
      for id, story in film.journal.stories {
        if story.written_at == now and Int(story.letter.from) == index { written[index].push(id) }
      }

      expect radio.bag.cargo.size <= film.world.rooms[index]
      expect radio.bag.own().map(message => Int(message.id)).sorted() == written[index].filter(
        id => not film.knows(index, now, id) and not film.is_overdue(id, now)
      )
    }
  }
}

test "under every fault, the journal has the real scores and holders" (seed: Int) {
  set_time_limit(120s)
  film = filmed(seed)
  for id, story in film.journal.stories {
    destination = story.letter.to
    var holders = Set.of([story.letter.from])
    for now in film.played_minutes().filter(now => now >= story.written_at) {
      radios = film.frames[now].radios
      for entry in story.entries.filter(entry => entry.at == now) {
        match entry.happening {
          :copied(hop) => {
            expect hop.at == now
            expect hop.giver_score == film.worth(hop.giver, now, destination)
            expect hop.taker_score == film.worth(hop.taker, now, destination)
            holders.add(hop.taker)
          }
          :evicted(eviction) => {
            newcomer = film.journal.stories[Int(eviction.newcomer)]
            expect eviction.score == film.worth(eviction.radio, now, destination)
            expect eviction.newcomer_score == film.worth(eviction.radio, now, newcomer.letter.to)
            holders.swap_remove(eviction.radio)
          }
          :dropped_on_receipt(radio) | :dropped_at_deadline(radio) | :wiped(radio) => {
            holders.swap_remove(radio)
          }
          :delivered(delivery) => {
            expect delivery.giver_score == radios[Int(delivery.giver)].book.score(destination)
          }
        }
      }

      for radio in radios {
        expect radio.bag.holds(MessageId(id)) == holders.has(radio.id)
      }
    }
  }
}

// Returns both directions of each pair of radios.
fn directions() -> List<(Int, Int)> {
  everyone.flat_map(radio => everyone.filter(peer => peer != radio).map(peer => (radio, peer)))
}

// Returns both directions of each link that loses nothing.
fn Film.sound_directions(self, now: Int) -> List<(Int, Int)> {
  directions().filter(((a, b)) => @world.link(a, b, now) == 0)
}

test "under every fault, a flickering link counts once" (seed: Int) {
  set_time_limit(120s)
  film = filmed(seed)
  for (radio, peer) in directions() {
    var total = 0, minutes_apart = 0, is_counted = false
    for now, frame in film.frames {
      loss = film.world.link(radio, peer, now)
      if minutes_apart > 10 or film.is_wiped(radio, now) { is_counted = false }
      minutes_apart = if loss is none { minutes_apart + 1 } else { 0 }

      count = frame.meetings.get((RadioId(radio), RadioId(peer))) else 0
      if count != total {
        expect count == total + 1 and not is_counted and film.can_talk(radio, peer, now)
        total = count
        is_counted = true
      }

      // A link that loses nothing counts at once, and a lossy one is tried until it counts.
      if loss == 0 or (loss is not none and frame.is_skipped) { expect is_counted }
    }
  }
}

// The network only rests when it believes that an exchange would change nothing. If it forgot a
// lost packet, it would rest with work left to do.
test "under every fault, a link is tried again until it has nothing left to carry" (seed: Int) {
  set_time_limit(120s)
  film = filmed(seed)
  for now, frame in film.frames {
    if not frame.is_skipped { continue }
    for (a, b) in directions() {
      if film.world.link(a, b, now) is none { continue }
      giver = frame.radios[a]
      taker = frame.radios[b]
      expect taker.bag.receipts.has_all(giver.bag.receipts)
      for other, onward in giver.book.known {
        if other == taker.id { continue }
        expect taker.book.score(other) >= taker.book.score(giver.id) * onward / 20_000
      }

      expect (giver.bag.own() + giver.bag.cargo).all(message => message.destination != taker.id)
      for message in film.unmade_copies(a, b, now) { film.expect_no_room(taker, now, message) }
    }
  }
}

test "under every fault, a contact that loses everything changes nothing but the end" (seed: Int) {
  set_time_limit(120s)
  world = random_world(:busy, seed, [0, 30, 60, 90, 100, 100])
  without = World { ..world, plans: world.plans.filter(plan => plan.kind is not :meet(100)) }

  // The outage links nobody, and makes the second season last as long as the first.
  ending = "{worlds.clock(world.end() - 1)} off spare 1m"
  given = season.parse("{world.text()}radio spare")
  played = replay.play(given, seed)
  expected = replay.play(season.parse("{without.text()}radio spare\n{ending}"), seed)
  expect report.messages_text(given, played) == report.messages_text(given, expected)
  expect report.scores_text(given, played) == report.scores_text(given, expected)
}

// A link that comes or goes changes what's due on the links beside it, whatever their loss.
test "under every fault, a copy that's due over a sound link is made in that minute" (seed: Int) {
  set_time_limit(120s)
  losses = [0, 0, 0, 30, 60, 100]
  world = each(random_world(:flickering, seed, losses), random_world(:batch, seed, losses))
  film = film_of(each_variation(world, seed), seed)
  for now in 1..film.frames.size {
    for (a, b) in film.sound_directions(now) {
      for message in film.unmade_copies(a, b, now) {
        // One that the taker has just lost waits a minute.
        if film.frames[now - 1].radios[b].bag.holds(message.id) { continue }
        film.expect_no_room(film.frames[now].radios[b], now, message)
      }
    }
  }
}

test "under every fault, a copy has its message's urgency and deadline, and goes by then" (
  seed: Int,
) {
  set_time_limit(120s)
  world = random_world(:busy, seed, [0, 30, 60, 90, 100]).with_deadlines(seed)
  film = film_of(world, seed)
  sends = world.plans.filter(plan => plan.kind is :send | :urgent).sorted_by(plan => plan.at)
  for now, frame in film.frames {
    for message in frame.radios.flat_map(radio => radio.bag.own() + radio.bag.cargo) {
      plan = sends[Int(message.id)]
      expect (message.is_urgent, message.deadline) == (plan.kind is :urgent, world.deadline(plan))
      if message.deadline is some(deadline) { expect now < deadline }
    }
  }
}

test "under every fault, a deadline that never comes changes only the order of offers" (seed: Int) {
  set_time_limit(120s)
  tight = random_world(:busy, seed, [0, 30, 60, 90, 100])

  // The order is the same for any `--expire`, and makes no difference where there's room for all.
  world = each(
    World { ..tight, expire: 3660 * 1440 },
    World { ..tight, rooms: List.filled(radio_count, tight.plans.size) },
  )

  played = replay.play(World { ..world, expire: world.end() + 1 }.parsed(), seed)
  expected = replay.play(world.parsed(), seed)
  expect played.journal.stories.map(story => story.entries)
    == expected.journal.stories.map(story => story.entries)
  expect played.radios.map(radio => radio.book) == expected.radios.map(radio => radio.book)
}

test "under every fault, only urgent mail puts a destination over its share" (seed: Int) {
  set_time_limit(120s)
  world = random_world(:busy, seed, [0, 30, 60, 90, 100]).with_shares(seed)
  film = film_of(each(world, world.with_deadlines(seed)), seed)
  for now in film.played_minutes() {
    for index, share in world.shares {
      // The cargo is in the order that it came.
      cargo = film.frames[now].radios[index].bag.cargo
      for at, message in cargo {
        ahead = cargo[..at].count(held => held.destination == message.destination)
        expect ahead < share or message.is_urgent
      }
    }
  }
}

test "under every fault, a share that's no less than the room changes nothing" (seed: Int) {
  set_time_limit(120s)
  world = each(
    random_world(:busy, seed, [0, 30, 60, 90, 100]),
    random_world(:flickering, seed, [0, 30, 60]),
    random_world(:batch, seed, [0, 30, 60]),
  ).with_deadlines(seed)

  extra = each(0, 1)
  shares = Map.of(everyone, radio => (radio, max(world.rooms[radio] + extra, 1)))
  played = replay.play(World { ..world, shares }.parsed(), seed)
  expected = replay.play(world.parsed(), seed)
  expect played.journal == expected.journal
  expect played.radios.map(radio => radio.book) == expected.radios.map(radio => radio.book)
}

test "no minute ends with ordinary mail carried and an urgent offer kept out" (seed: Int) {
  set_time_limit(120s)
  losses = [0, 0, 0, 30]
  world = each(
    random_world(:waiting, seed, losses),
    random_world(:batch, seed, losses).with_deadlines(seed).with_shares(seed),
  )

  film = film_of(world, seed)
  for now, frame in film.frames {
    for (a, b) in film.sound_directions(now) {
      if frame.radios[b].bag.cargo.all(held => held.is_urgent) { continue }
      expect not film.unmade_copies(a, b, now).any(message => message.is_urgent)
    }
  }
}

// Returns what happened to a message, with the later ones numbered as if `extra` hadn't been
// written.
fn entries_without(story: Story, extra: MessageId) -> List<Entry> {
  story.entries.map(entry => {
    :evicted(eviction) = entry.happening else return entry
    if eviction.newcomer < extra { return entry }
    newcomer = MessageId(Int(eviction.newcomer) - 1)
    Entry { ..entry, happening: :evicted(Eviction { ..eviction, newcomer }) }
  })
}

test "a message that never leaves its radio changes nothing but the others' numbers" (seed: Int) {
  set_time_limit(120s)
  world = each(
    random_world(:waiting, seed, [0]),
    random_world(:batch, seed, [0, 0, 0, 100]).with_deadlines(seed).with_shares(seed),
  )

  // The message is for a radio that meets nobody, and is written when something else happens.
  text = "{world.text()}radio spare\n"
  expire = world.expire.map(length => Lifetime { length })
  expected = replay.play(season.parse(text, expire), seed)
  var rng = random.new(seed)
  for plan in rng.sample(world.plans, 8) {
    line = "{worlds.clock(plan.at)} send r{rng.below(3)} spare"
    played = replay.play(season.parse(text + line, expire), seed)
    var stories = played.journal.stories
    extra = stories.find_where(story => Int(story.letter.to) == radio_count) else panic("it's sent")
    _ = stories.remove(extra)
    expect stories.map(story => entries_without(story, MessageId(extra)))
      == expected.journal.stories.map(story => story.entries)
    expect played.radios.map(radio => radio.book) == expected.radios.map(radio => radio.book)
  }
}
