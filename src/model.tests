// Compares the printed report with that of a slow model of README.md's rules, on random seasons.
// The model sees every radio at once, and sends every packet in every minute. It calls none of the
// program's code, except to ask whether a packet is lost.
import ./messages { MessageId }
import ./packets { Content, Packet }
import ./replay
import ./report
import ./score_book { RadioId }
import ./worlds { Shape, World, clock, each_variation, radio_count, random_world }

// One copy of a message. `steps` has the positions of the lines that tell how it came here.
data Item { id: Int, to: Int, is_own: Bool, route: Text, steps: List<Int> = [] }

data Arrival { wait: Int, route: Text, steps: List<Int> }

// What the report has to say of one message.
data Tale {
  from: Int,
  to: Int,
  written_at: Int,
  is_urgent: Bool,
  deadline: Int?,
  is_overdue: Bool = false,
  lines: List<Text> = [],
  arrival: Arrival? = none,
}

data Node {
  scores: [Int; radio_count] = [0; radio_count],
  minutes_apart: [Int; radio_count] = [1000; radio_count],
  is_counted: [Bool; radio_count] = [false; radio_count],
  items: List<Item> = [],
  receipts: List<Int> = [],
}

data Model {
  nodes: List<Node>,
  seed: Int,
  now: Int = 0,
  tales: List<Tale> = [],
  meetings: [[Int; radio_count]; radio_count] = [[0; radio_count]; radio_count],
  handoffs: Int = 0,
  evictions: Int = 0,
  evicted: List<(Int, Text)> = [],  // This minute's evictions, which are told after its copies.
  kept_out: List<(Int, Int, Item)> = [],  // The urgent copies that a share refused in this minute.
}

fn Model.note(edit self, id: Int, what: Str) { @tales[id].lines.push("day {clock(@now)}  {what}") }

// Notes a step that this copy takes, and returns all of its steps.
fn Model.note_step(edit self, item: Item, what: Str) -> List<Int> {
  @note(item.id, what)
  item.steps + [@tales[item.id].lines.size - 1]
}

// What a score counts as, for copying and evicting.
fn Node.worth(self, to: Int) -> Int {
  if @minutes_apart[to] == 0 and @is_counted[to] { 10_000 } else { @scores[to] }
}

fn Model.scored(self, radio: Int, to: Int) -> Text { "r{radio} ({@nodes[radio].worth(to)})" }

fn Model.learn_receipts(edit self, radio: Int, from: Int) {
  for id in copy @nodes[from].receipts { @nodes[radio].receipts.push_unique(id) }
  receipts = copy @nodes[radio].receipts
  for item in copy @nodes[radio].items {
    if receipts.has(item.id) { @note(item.id, "r{radio} got the receipt and dropped it") }
  }

  @nodes[radio].items.retain(item => not receipts.has(item.id))
}

fn Model.arrives(self, from: Int, to: Int, loss: Int, content: Content) -> Bool {
  not Packet { at: @now, from: RadioId(from), to: RadioId(to), content }.is_lost(loss, @seed)
}

fn Model.hear(edit self, radio: Int, peer: Int, loss: Int) {
  if not @arrives(peer, radio, loss, :hello) { return }
  theirs = copy @nodes[peer].scores
  edit node = @nodes[radio]
  if not node.is_counted[peer] {
    node.scores[peer] += (10_000 - node.scores[peer]) * 3 / 10
    node.is_counted[peer] = true
    @meetings[radio][peer] += 1
  }

  for other in 0..radio_count {
    if other == radio or other == peer { continue }
    node.scores[other] = max(node.scores[other], node.scores[peer] * theirs[other] / 20_000)
  }

  @learn_receipts(radio, peer)
  for item in @nodes[radio].items.filter(item => item.to == peer) {
    if not @arrives(radio, peer, loss, :message(MessageId(item.id))) { continue }
    steps = @note_step(item, "r{radio} ({@nodes[radio].scores[peer]}) delivered it")
    edit tale = @tales[item.id]
    if tale.arrival is none {
      tale.arrival = Arrival { wait: @now - tale.written_at, route: item.route, steps }
    }

    @nodes[peer].receipts.push(item.id)
  }

  if @arrives(peer, radio, loss, :receipts) { @learn_receipts(radio, peer) }
}

// Being urgent is worth more than any score.
fn Model.rank(self, radio: Int, item: Item) -> Int {
  @nodes[radio].worth(item.to) + (if @tales[item.id].is_urgent { 1_000_000 } else { 0 })
}

fn Model.in_offering_order(self, items: [Item], world: World) -> List<Item> {
  own_first = items.sorted_by(item => not item.is_own)
  if world.expire is none { return own_first }
  own_first.filter(item => @tales[item.id].is_urgent)
    + items.filter(item => not @tales[item.id].is_urgent).sorted_by(item => item.id).reversed()
}

fn Model.offer(edit self, giver: Int, taker: Int, item: Item, world: World) {
  if @nodes[taker].items.any(held => held.id == item.id) { return }
  cargo = @nodes[taker].items.filter(held => not held.is_own)
  has_its_share = world.shares.get(taker) is some(share)
    and cargo.filter(held => held.to == item.to).size >= share
  has_priority = @tales[item.id].is_urgent and not cargo.all(held => @tales[held.id].is_urgent)
  if has_its_share and not has_priority {
    if @tales[item.id].is_urgent { @kept_out.push((giver, taker, item)) }
    return
  }

  if cargo.size == world.rooms[taker] {
    loser = cargo.sorted_by(held => @rank(taker, held)).first() else return
    if @rank(taker, loser) >= @rank(taker, item) { return }
    kind = if @tales[item.id].is_urgent { "urgent " } else { "" }
    newcomer = "{kind}message {item.id + 1} ({@nodes[taker].worth(item.to)})"
    @evicted.push((loser.id, "{@scored(taker, loser.to)} evicted it for {newcomer}"))
    @evictions += 1
    @nodes[taker].items.retain(held => held.id != loser.id)
  }

  steps = @note_step(item, "{@scored(giver, item.to)} copied it to {@scored(taker, item.to)}")
  @handoffs += 1
  @nodes[taker].items.push(Item { ..item, is_own: false, route: "{item.route} > r{taker}", steps })
}

fn Model.fade(edit self) {
  for edit node in @nodes {
    for peer in 0..radio_count {
      is_meeting = node.is_counted[peer] and node.minutes_apart[peer] <= 10
      if not is_meeting { node.scores[peer] = node.scores[peer] * 99 / 100 }
    }
  }
}

// Notes who is linked in this minute, and returns each direction of each link, with its loss.
fn Model.connect(edit self, world: World) -> List<(Int, Int, Int)> {
  var working = List<(Int, Int, Int)>()
  for a in 0..radio_count {
    for b in a + 1..radio_count {
      loss = world.link(a, b, @now)
      for (radio, peer) in [(b, a), (a, b)] {
        edit node = @nodes[radio]
        if node.minutes_apart[peer] > 10 { node.is_counted[peer] = false }
        node.minutes_apart[peer] = if loss is none { node.minutes_apart[peer] + 1 } else { 0 }
        if loss is some(rate) { working.push((radio, peer, rate)) }
      }
    }
  }

  working
}

fn Model.drop_overdue(edit self) {
  for id in 0..@tales.size {
    if @tales[id].deadline != @now { continue }
    @tales[id].is_overdue = true
    for radio in 0..radio_count {
      if not @nodes[radio].items.any(item => item.id == id) { continue }
      @note(id, "r{radio} dropped it at its deadline")
      @nodes[radio].items.retain(item => item.id != id)
    }
  }
}

fn Model.play_minute(edit self, world: World) {
  if @now % 60 == 0 { @fade() }
  for plan in world.plans.filter(plan => plan.at == @now and plan.kind is :wipe) {
    for item in copy @nodes[plan.a].items { @note(item.id, "r{plan.a} was wiped and lost it") }
    @nodes[plan.a] = Node {}
  }

  @drop_overdue()
  for plan in world.plans.filter(plan => plan.at == @now and plan.kind is :send | :urgent) {
    id = @tales.size
    is_urgent = plan.kind is :urgent
    deadline = world.deadline(plan)
    @tales.push(Tale { from: plan.a, to: plan.b, written_at: @now, is_urgent, deadline })
    @note(id, "written on r{plan.a}")
    @nodes[plan.a].items.push(Item { id, to: plan.b, is_own: true, route: "r{plan.a}" })
  }

  working = @connect(world)
  for (radio, peer, loss) in working { @hear(radio, peer, loss) }

  before = copy @nodes
  for (giver, taker, loss) in working {
    if not @arrives(taker, giver, loss, :summary) { continue }
    for item in @in_offering_order(before[giver].items, world) {
      if not @arrives(giver, taker, loss, :message(MessageId(item.id))) { continue }
      is_better = before[taker].worth(item.to) > before[giver].worth(item.to)
      is_known =
        before[taker].receipts.has(item.id) or before[taker].items.any(held => held.id == item.id)
      if is_better and not is_known { @offer(giver, taker, item, world) }
    }
  }

  for (giver, taker, item) in copy @kept_out { @offer(giver, taker, item, world) }
  @kept_out.clear()
  for (id, what) in replace(edit @evicted, []) { @note(id, what) }
}

fn length(minutes: Int) -> Text {
  if minutes < 60 { return "{minutes}m" }
  if minutes < 1440 { return "{minutes / 60}h {minutes % 60}m" }
  "{minutes / 1440}d {minutes / 60 % 24}h {minutes % 60}m"
}

fn counted(count: Int, noun: Str) -> Text { "{count} {noun}{if count == 1 { "" } else { "s" }}" }

fn Model.outcome(self, id: Int) -> Text {
  if @tales[id].arrival is some(arrival) {
    return "Delivered in {length(arrival.wait)} by {arrival.route} > r{@tales[id].to}"
  }

  if @tales[id].is_overdue { return "Missed its deadline" }

  var holders = List<Text>()
  for radio, node in @nodes {
    if node.items.any(item => item.id == id) { holders.push("r{radio}") }
  }

  if holders.is_empty() { return "Not delivered, and no copy is left" }
  "Not delivered, and still held by {holders.join(", ")}"
}

fn median_wait(tales: [Tale]) -> Text {
  var waits = tales.filter_map(tale => tale.arrival?.wait).sorted()
  while waits.size > 2 { waits = copy waits[1..waits.size - 1] }
  if waits.first() is some(median) { ", with a median wait of {length(median)}" } else { "" }
}

fn kind_totals(tales: [Tale]) -> Text {
  delivered = tales.count(tale => tale.arrival is not none)
  missed = tales.count(tale => tale.arrival is none and tale.is_overdue)
  "delivered {delivered} of {tales.size}{median_wait(tales)}. {missed} missed."
}

fn Model.totals(self) -> Text {
  delivered = @tales.count(tale => tale.arrival is not none)
  var text = "Delivered {delivered} of {counted(@tales.size, "message")}{median_wait(@tales)}"
  text.add(". {counted(@handoffs, "handoff")} to carriers, {counted(@evictions, "eviction")}.")
  if @tales.any(tale => tale.deadline is not none) {
    text.add("\nUrgent: {kind_totals(@tales.filter(tale => tale.is_urgent))}")
    text.add("\nOrdinary: {kind_totals(@tales.filter(tale => not tale.is_urgent))}")
  }

  text
}

fn Model.messages_text(self) -> Text {
  var text = ""
  for id, tale in @tales {
    text.add("Message {id + 1}, r{tale.from} to r{tale.to}")
    if tale.is_urgent { text.add(", urgent") }
    if tale.deadline is some(at) { text.add(", due before day {clock(at)}") }
    text.add("\n  {@outcome(id)}\n")
    for index, line in tale.lines {
      is_starred = tale.arrival is some(arrival) and arrival.steps.has(index)
      text.add("  {if is_starred { "*" } else { " " }} {line}\n")
    }

    text.add("\n")
  }

  "{text}{@totals()}\n"
}

fn Model.scores_text(self) -> Text {
  var lines: List<Text> = ["  "] + List.filled_by(radio_count, radio => "r{radio}")
  for peer in 0..radio_count {
    cells: List<Text> = ["r{peer}"] + List.filled_by(radio_count, radio => {
      if radio == peer { "-" } else { "{@nodes[radio].scores[peer]} ({@meetings[radio][peer]})" }
    })

    width = cells.map(cell => cell.size).max() else panic("a column has a heading")
    for row, cell in cells { lines[row].add(cell.pad_start(width + 2)) }
  }

  "Each row's score (and meetings) for each column, at day {clock(@now)}:\n{lines.join("\n")}\n"
}

// The model never rests, so this fails if the network skips or forgets a packet that matters. A
// retry can hide a link that should have been woken, so half of the worlds have no partial loss.
test "the whole report is the model's" (seed: Int) {
  set_time_limit(120s)
  losses = each([0, 0, 0, 0, 0, 100], [0, 1, 30, 60, 90, 100])
  world = each_variation(random_world(each(Shape.all), seed, losses), seed)

  var model = Model { nodes: List.filled(radio_count, Node {}), seed }
  for now in 0..=world.end() {
    model.now = now
    model.play_minute(world)
  }

  given = world.parsed()
  network = replay.play(given, seed)
  expect report.messages_text(given, network) == model.messages_text()
  expect report.scores_text(given, network) == model.scores_text()
}
