// Random seasons for tests, kept as plain plans so that a test can tell who is linked when without
// asking the program.
import random
import ./season { Lifetime, Season }

pub const radio_count = 5

pub type Shape =
  | busy        // About ten hours of mostly short meetings, with mail, outages and wipes.
  | quiet       // The same events, spread over more than three days.
  | flickering  // About three hours of long links that short outages keep breaking.
  | batch       // Three radios with much mail for two camps that they seldom meet.
  | waiting     // Mostly urgent mail that waits at one radio's share.

pub type Kind = meet(loss: Int) | send | urgent | off | wipe
pub data Plan { at: Int, kind: Kind, a: Int, b: Int, length: Int }

pub data World {
  rooms: List<Int>,
  plans: List<Plan>,
  expire: Int? = none,
  shares: Map<Int, Int> = Map(),  // These are by radio, for those that have one.
}

// Each contact's loss is drawn from `losses`.
pub fn random_world(shape: Shape, seed: Int, losses: [Int]) -> World {
  match shape {
    :busy => scattered_world(:busy, seed, losses)
    :quiet => scattered_world(:quiet, seed, losses)
    :flickering => scattered_world(:flickering, seed, losses)
    :batch => batch_world(seed, losses)
    :waiting => waiting_world(seed, losses)
  }
}

// Events begin at one of so many `times`, `step` minutes apart. Of every 20, one is a wipe, some
// are outages and sends, and the rest are meetings. `meet` and `off` are the most minutes that
// those usually last, and `long` is the chance that one may last up to two hours.
table Mix    | times: Int | step: Int | offs: Int | sends: Int | meet: Int | off: Int | long: F64 {
  busy       | 200        | 3         | 1         | 6          | 8         | 8        | 0.1
  quiet      | 200        | 23        | 1         | 6          | 8         | 8        | 0.1
  flickering | 120        | 1         | 6         | 10         | 90        | 12       | 0.0
}

// Returns events of every kind, between any of the radios.
fn scattered_world(mix: Mix, seed: Int, losses: [Int]) -> World {
  var rng = random.new(seed), plans = List<Plan>()
  for _ in 0..80 {
    draw = rng.below(20)
    kind: Kind = if draw == 0 {
      :wipe
    } else if draw <= mix.offs {
      :off
    } else if draw <= mix.offs + mix.sends {
      :send
    } else {
      :meet(losses[rng.below(losses.size)])
    }

    a = rng.below(radio_count)
    b = (a + rng.between(1, radio_count - 1)) % radio_count
    usual = if kind is :off { mix.off } else { mix.meet }
    length = rng.between(1, if rng.chance(mix.long) { 120 } else { usual })
    plans.push(Plan { at: rng.below(mix.times) * mix.step, kind, a, b, length })
  }

  World { rooms: List.filled_by(radio_count, _ => rng.below(4)), plans }
}

// Returns a few hours in which three radios are often linked, and have much mail for two camps that
// they seldom meet. So copies are often waiting for a place when a deadline comes.
fn batch_world(seed: Int, losses: [Int]) -> World {
  var rng = random.new(seed), plans = List<Plan>()
  for _ in 0..60 {
    a = rng.below(3)
    peer = (a + rng.between(1, 2)) % 3
    camp = rng.between(3, 4)
    loss = losses[rng.below(losses.size)]
    (kind, b, longest): (Kind, Int, Int) = match rng.below(10) {
      0 => (:meet(loss), camp, 2)
      1 | 2 => (:meet(loss), peer, 180)
      else => (:send, camp, 1)
    }

    plans.push(Plan { at: rng.below(180), kind, a, b, length: rng.between(1, longest) })
  }

  World { rooms: List.filled_by(radio_count, _ => rng.between(1, 4)), plans }
}

// Returns a few quiet hours in which one radio, which has a share, stays linked to two others. They
// write mostly urgent mail for two camps that it has met. So copies are often waiting on one link
// when something happens on the other.
fn waiting_world(seed: Int, losses: [Int]) -> World {
  var rng = random.new(seed), plans = List<Plan>()
  hub = rng.below(3)
  for other in 0..radio_count {
    if other == hub { continue }
    (kind, at, length): (Kind, Int, Int) = if other < 3 {
      (:meet(losses[rng.below(losses.size)]), 5, 240)
    } else {
      (:meet(0), 0, 1)
    }

    plans.push(Plan { at, kind, a: hub, b: other, length })
  }

  for _ in 0..12 {
    kind: Kind = if rng.chance(0.7) { :urgent } else { :send }
    a = (hub + rng.between(1, 2)) % 3
    b = if kind is :send or rng.chance(0.2) { 4 } else { 3 }
    plans.push(Plan { at: rng.below(240), kind, a, b, length: rng.between(1, 240) })
  }

  World {
    rooms: List.filled_by(radio_count, _ => rng.between(2, 5)),
    plans,
    expire: if rng.chance(0.5) { rng.between(1, 120) } else { none },
    shares: Map.of_pairs([(hub, rng.between(1, 2))]),
  }
}

// Returns the world with about half of its messages urgent, and mostly with `--expire` too. Half of
// the urgent ones are due in the minute that a later event begins or the season ends, and the rest
// at any time up to a while after that.
pub fn World.with_deadlines(self, seed: Int) -> World {
  var rng = random.new(~seed), plans = @plans
  moments = @plans.map(plan => plan.at) + [@end()]
  for edit plan in plans {
    if plan.kind is not :send or rng.chance(0.5) { continue }
    plan.kind = :urgent
    plan.length = rng.between(1, @end() / 2)
    if rng.choice(moments.filter(at => at > plan.at)) is some(at) and rng.chance(0.5) {
      plan.length = at - plan.at
    }
  }

  World { ..self, plans, expire: if rng.chance(0.7) { rng.between(1, @end()) } else { none } }
}

// Returns the world with more room, and with a share on most radios that's usually less than that.
pub fn World.with_shares(self, seed: Int) -> World {
  var rng = random.new(seed ^ 1), world = self
  for radio in 0..radio_count {
    world.rooms[radio] += rng.below(4)
    if rng.chance(0.8) { world.shares[radio] = rng.between(1, 2) }
  }

  world
}

// Runs the test on the world as it is, and again with urgent messages and deadlines, with shares,
// and with both.
pub fn each_variation(world: World, seed: Int) -> World {
  varied = each(world, world.with_deadlines(seed))
  each(varied, varied.with_shares(seed))
}

pub fn World.parsed(self) -> Season {
  season.parse(@text(), @expire.map(length => Lifetime { length }))
}

// Returns the deadline of the message that a plan writes.
pub fn World.deadline(self, plan: Plan) -> Int? {
  if plan.kind is :urgent { plan.at + plan.length } else { plan.at + (try @expire) }
}

pub fn World.text(self) -> Text {
  var text = ""
  for radio, room in @rooms {
    share = if @shares.get(radio) is some(count) { " share {count}" } else { "" }
    text.add("radio r{radio} room {room}{share}\n")
  }

  for plan in @plans {
    action = match plan.kind {
      :meet(loss) => "meet r{plan.a} r{plan.b} {plan.length}m loss {loss}%"
      :send => "send r{plan.a} r{plan.b}"
      :urgent => "urgent r{plan.a} r{plan.b} {plan.length}m"
      :off => "off r{plan.a} {plan.length}m"
      :wipe => "wipe r{plan.a}"
    }

    text.add("{clock(plan.at)} {action}\n")
  }

  text
}

pub fn clock(at: Int) -> Text {
  "{at / 1440 + 1} {(at / 60 % 24).zero_pad(2)}:{(at % 60).zero_pad(2)}"
}

fn Plan.covers(self, now: Int) -> Bool { @at <= now < @at + @length }

// Returns the loss of the link between two radios, or none if they have no link.
pub fn World.link(self, a: Int, b: Int, now: Int) -> Int? {
  var losses = List<Int>()
  for plan in @plans {
    if not plan.covers(now) { continue }
    if plan.kind is :off and (plan.a == a or plan.a == b) { return none }
    if plan.kind is :meet(100) { continue }
    if plan.kind is :meet(loss) and [(a, b), (b, a)].has((plan.a, plan.b)) { losses.push(loss) }
  }

  losses.min()
}

pub fn World.end(self) -> Int {
  ends =
    @plans.map(plan => if plan.kind is :meet(_) | :off { plan.at + plan.length } else { plan.at })
  ends.max() else 0
}
