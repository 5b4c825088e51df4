// Compares the program with a slow model of README.md's rules, on random seasons. The model sees
// every radio at once, works through every minute and calls none of the program's code.
import ./journal { Happening }
import ./replay
import ./score_book { RadioId }
import ./season
import ./worlds { World, radio_count, random_world }

data Item { id: Int, to: Int, is_own: Bool, via: List<Int> }

data Node {
  scores: [Int; radio_count] = [0; radio_count],
  minutes_apart: [Int; radio_count] = [1000; radio_count],
  is_counted: [Bool; radio_count] = [false; radio_count],
  items: List<Item> = [],
  receipts: List<Int> = [],
}

data Model { nodes: List<Node>, now: Int = 0, written: Int = 0, log: List<Text> = [] }

fn Model.note(edit self, id: Int, what: Str) { @log.push("{@now} #{id} {what}") }

fn Model.learn_receipts(edit self, radio: Int, from: Int) {
  for id in copy @nodes[from].receipts { @nodes[radio].receipts.push_unique(id) }
  receipts = copy @nodes[radio].receipts
  for item in copy @nodes[radio].items {
    if receipts.has(item.id) { @note(item.id, "dropped by {radio}") }
  }

  @nodes[radio].items.retain(item => not receipts.has(item.id))
}

fn Model.hear(edit self, radio: Int, peer: Int) {
  theirs = copy @nodes[peer].scores
  edit node = @nodes[radio]
  if not node.is_counted[peer] { node.scores[peer] += (10_000 - node.scores[peer]) * 3 / 10 }
  node.is_counted[peer] = true
  for other in 0..radio_count {
    if other == radio or other == peer { continue }
    node.scores[other] = max(node.scores[other], node.scores[peer] * theirs[other] / 20_000)
  }

  @learn_receipts(radio, peer)
  for item in @nodes[radio].items.filter(item => item.to == peer) {
    @note(item.id, "delivered by {radio} ({@nodes[radio].scores[peer]}) via {item.via}")
    @nodes[peer].receipts.push(item.id)
  }

  @learn_receipts(radio, peer)
}

fn Model.offer(edit self, giver: Int, taker: Int, item: Item, room: Int) {
  scores = copy @nodes[taker].scores
  if @nodes[taker].items.any(held => held.id == item.id) { return }
  cargo = @nodes[taker].items.filter(held => not held.is_own)
  if cargo.size == room {
    loser = cargo.sorted_by(held => scores[held.to]).first() else return
    if scores[loser.to] >= scores[item.to] { return }
    @note(loser.id, "evicted by {taker} ({scores[loser.to]}) for {item.id} ({scores[item.to]})")
    @nodes[taker].items.retain(held => held.id != loser.id)
  }

  @note(item.id, "from {giver} ({@nodes[giver].scores[item.to]}) to {taker} ({scores[item.to]})")
  @nodes[taker].items.push(Item { ..item, is_own: false, via: item.via + [taker] })
}

fn Model.fade(edit self) {
  for edit node in @nodes {
    for peer in 0..radio_count {
      is_meeting = node.is_counted[peer] and node.minutes_apart[peer] <= 10
      if not is_meeting { node.scores[peer] = node.scores[peer] * 99 / 100 }
    }
  }
}

// Notes who is linked in this minute, and returns each direction of each link that works.
fn Model.connect(edit self, world: World) -> List<(Int, Int)> {
  var working = List<(Int, Int)>()
  for a in 0..radio_count {
    for b in a + 1..radio_count {
      loss = world.link(a, b, @now)
      for (radio, peer) in [(b, a), (a, b)] {
        edit node = @nodes[radio]
        if node.minutes_apart[peer] > 10 { node.is_counted[peer] = false }
        node.minutes_apart[peer] = if loss is none { node.minutes_apart[peer] + 1 } else { 0 }
        if loss == 0 { working.push((radio, peer)) }
      }
    }
  }

  working
}

fn Model.play_minute(edit self, world: World) {
  if @now % 60 == 0 { @fade() }
  for plan in world.plans.filter(plan => plan.at == @now and plan.kind is :wipe) {
    for item in copy @nodes[plan.a].items { @note(item.id, "wiped from {plan.a}") }
    @nodes[plan.a] = Node {}
  }

  for plan in world.plans.filter(plan => plan.at == @now and plan.kind is :send) {
    @nodes[plan.a].items.push(Item { id: @written, to: plan.b, is_own: true, via: [] })
    @written += 1
  }

  working = @connect(world)
  for (radio, peer) in working { @hear(radio, peer) }

  before = copy @nodes
  for (giver, taker) in working {
    for item in before[giver].items.sorted_by(item => not item.is_own) {
      is_better = before[taker].scores[item.to] > before[giver].scores[item.to]
      is_known =
        before[taker].receipts.has(item.id) or before[taker].items.any(held => held.id == item.id)
      if is_better and not is_known { @offer(giver, taker, item, world.rooms[taker]) }
    }
  }
}

// Puts a journal entry in the words of the model's log.
fn log_text(happening: Happening) -> Text {
  match happening {
    :copied(hop) => "from {hop.giver} ({hop.giver_score}) to {hop.taker} ({hop.taker_score})"
    :delivered(it) =>
      "delivered by {it.giver} ({it.giver_score}) via {it.path.map(hop => hop.taker)}"
    :evicted(it) => "evicted by {it.radio} ({it.score}) for {it.newcomer} ({it.newcomer_score})"
    :dropped_on_receipt(radio) => "dropped by {radio}"
    :wiped(radio) => "wiped from {radio}"
  }
}

test "every handoff, eviction, delivery and final score matches the model" (seed: Int) {
  set_time_limit(120s)
  world = random_world(seed, [0, 0, 0, 0, 0, 100])
  var model = Model { nodes: List.filled(radio_count, Node {}) }
  for now in 0..=world.end() {
    model.now = now
    model.play_minute(world)
  }

  network = replay.play(season.parse(world.text()), seed)
  var log = List<Text>()
  for id, story in network.journal.stories {
    for entry in story.entries { log.push("{entry.at} #{id} {log_text(entry.happening)}") }
  }

  expect log.sorted() == model.log.sorted()
  for index, radio in network.radios {
    for other in 0..radio_count {
      expect radio.book.score(RadioId(other)) == model.nodes[index].scores[other]
    }
  }
}
