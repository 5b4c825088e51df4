// The simulated network, which carries packets between linked radios once a minute, and loses
// some. It makes no routing decisions. src/resting.stet says when a link needs an exchange.
part resting

import ./journal { Delivery, Eviction, Happening, Journal }
import ./messages { Message, MessageId }
import ./minutes { Minute }
import ./packets { Content, Packet }
import ./radio { Arrival, Radio, Transfer, gets_second_try }
import ./score_book { RadioId }
import ./season { Letter, Pair, Percent, RadioSetup }

pub data Link { pair: Pair, loss: Percent }

// One direction of a link: `asker` sends a Hello or a Summary, and `giver` answers with messages.
data Channel {
  asker: RadioId,
  giver: RadioId,
  loss: Percent,
  due_until: [Minute; 2],  // For each Round, the last minute that needs it even without news.
}

// A minute's traffic is the Hellos and what follows from them, and then the Summaries and copies.
type Round = greetings | copies

// Returns both directions of a link that has just come up, and so is due for both rounds.
fn Link.channels(self, now: Minute) -> [Channel; 2] {
  Pair { first, second } = @pair
  there = Channel { asker: first, giver: second, loss: @loss, due_until: [now, now] }
  [there, Channel { ..there, asker: second, giver: first }]
}

fn Channel.ends(self) -> (RadioId, RadioId) { (@asker, @giver) }

fn Channel.packet(self, at: Minute, content: Content) -> Packet {
  (from, to) = if content is :message(_) { (@giver, @asker) } else { (@asker, @giver) }
  Packet { at, from, to, content }
}

pub type Network {
  pub readonly now: Minute = 0,
  pub readonly radios: List<Radio>,
  pub readonly journal: Journal = Journal {},
  channels: List<Channel> = [],      // These are both directions of each link, in order.
  deadlines: Heap<Minute> = Heap(),  // These are still to come.
  seed: Int,
  news_until: List<Minute>,  // For each radio, the last minute in which it has news.
}

pub fn Network.new(setups: [RadioSetup], seed: Int) -> Network {
  Network {
    radios: List.filled_by(setups.size, index => {
      Radio(RadioId(index), setups[index].room, setups[index].share)
    }),
    seed,
    news_until: List.filled(setups.size, Minute(0)),
  }
}

fn Network.radio(self, id: RadioId) -> edit Radio { @radios[Int(id)] }

fn Network.is_lost(self, channel: Channel, content: Content) -> Bool {
  channel.packet(@now, content).is_lost(channel.loss, @seed)
}

// Decides whether one packet is lost. If it is, the channel tries that round again in the next
// minute.
fn Network.loses_packet(edit self, index: Size, round: Round, content: Content) -> Bool {
  claim if @channels[index].loss == 0 { not result }
  claim if @channels[index].loss == 100 { result }
  claim if result { @channels[index].is_due(round, @now + 1) }

  is_lost = @is_lost(@channels[index], content)
  if is_lost { @mark_retry(index, round) }
  is_lost
}

pub fn Network.advance_to(edit self, now: Minute) {
  have_scores_faded = now / minutes.per_hour > @now / minutes.per_hour
  @now = now
  for index in 0..@radios.size {
    @radios[index].advance_to(now)
    if have_scores_faded { @mark_news(RadioId(index)) }
  }
}

// Makes these the only links.
pub fn Network.set_links(edit self, take links: List<Link>) {
  // The order of a season's meetings in its file mustn't change what happens.
  links.sort_by(link => (link.pair.first, link.pair.second))
  var channels = List<Channel>()
  for link in links { channels.extend(link.channels(@now)) }
  @set_channels(channels)
}

// Tells the asker of each channel that comes or goes. One that stays is due just as it was.
fn Network.set_channels(edit self, take channels: List<Channel>) {
  var gone = Map.of(@channels, channel => (channel.ends(), channel.due_until))

  // For each radio, those whose range it has just entered or left.
  var crossed = Map<RadioId, Set<RadioId>>()
  for edit channel in channels {
    if gone.swap_remove(channel.ends()) is some(due_until) {
      channel.due_until = due_until
      continue
    }

    (id, peer) = channel.ends()
    @radio(id).link_up(peer)
    if @radio(id).book.is_in_range(peer) { crossed.get_or_insert(id, Set()).add(peer) }
  }

  for (id, peer) in gone.keys() {
    if @radio(id).book.is_in_range(peer) { crossed.get_or_insert(id, Set()).add(peer) }
    @radio(id).link_down(peer)
  }

  @channels = channels
  @wake_after_crossings(crossed)
}

pub fn Network.write(edit self, letter: Letter) {
  id = @journal.begin_story(@now, letter)
  Letter { from, to, is_urgent, deadline, .. } = letter
  @radio(from).write(Message { id, destination: to, is_urgent, deadline })
  if deadline is some(at) { @deadlines.push(at, is_sooner) }
  @mark_news(from)
}

fn is_sooner(a: Minute, b: Minute) -> Bool { a < b }

pub fn Network.next_deadline(self) -> Minute? { @deadlines.peek() }

// Has every radio drop the messages whose deadline is this minute.
pub fn Network.drop_expired(edit self) {
  if @next_deadline() != @now { return }
  while @next_deadline() == @now { @deadlines.pop(is_sooner) }

  var freed = Set<RadioId>()
  for edit radio in @radios {
    if radio.bag.has_place_freed_at(@now) { freed.add(radio.id) }
    for message in radio.drop_expired() {
      @journal.record(@now, message.id, :dropped_at_deadline(radio.id))
    }
  }

  @wake_after_deadline(freed)
}

// Replaces a radio with a new one that knows nothing. Its links drop, as it has to find them again.
pub fn Network.wipe(edit self, id: RadioId) {
  @set_channels(@channels.filter(channel => channel.asker != id and channel.giver != id))
  for message in @radio(id).bag.held_ids() { @journal.record(@now, message, :wiped(id)) }

  var blank = Radio(id, @radio(id).bag.room, @radio(id).bag.share)
  blank.advance_to(@now)
  @radios[Int(id)] = blank
}

// Runs this minute's traffic. All the greetings come first, so that a message isn't copied when it
// could be delivered, and every handoff is decided by scores that include this minute's meetings.
pub fn Network.exchange(edit self) {
  @each_channel(:greetings, (edit network, index) => network.greet(index))
  @wake_before_shares_open()

  // Every offer is made before any arrives, so a copy goes one hop in a minute.
  var in_flight = List<(RadioId, Transfer)>()
  @each_channel(:copies, (edit network, index) => {
    taker = network.channels[index].asker
    for transfer in network.send_copies(index) { in_flight.push((taker, transfer)) }
  })

  // A radio may evict a message that it has just sent on, so evictions are recorded last.
  var evictions = List<(MessageId, Eviction)>()
  second_tries = @hand_over_copies(in_flight, edit evictions)
  _ = @hand_over_copies(second_tries, edit evictions)
  for (id, eviction) in evictions { @journal.record(@now, id, :evicted(eviction)) }
}

// Adds any evictions to the list, and returns the copies that get a second try.
fn Network.hand_over_copies(
  edit self,
  take copies: List<(RadioId, Transfer)>,
  edit evictions: List<(MessageId, Eviction)>,
) -> List<(RadioId, Transfer)> {
  var second_tries = List<(RadioId, Transfer)>(), worth_trying = 0
  for (taker, transfer) in take copies {
    arrival = @hand_over(taker, transfer)
    if arrival is :refused(refusal) and gets_second_try(transfer, refusal) {
      second_tries.push((taker, transfer))
      continue
    }

    :carried(hop, evicted) = arrival else continue
    worth_trying = second_tries.size
    loser = evicted else continue
    eviction = Eviction {
      radio: taker,
      score: @radio(taker).book.carrier_score(loser.destination),
      newcomer: transfer.message.id,
      newcomer_score: hop.taker_score,
      is_newcomer_urgent: transfer.message.is_urgent,
    }

    evictions.push((loser.id, eviction))
  }

  // One that was refused after the last copy was taken would only be refused again.
  second_tries.truncate(worth_trying)
  second_tries
}

// Visits the position of each channel that needs this round in this minute.
fn Network.each_channel(edit self, round: Round, visit: fn(edit Network, Size)) {
  for index in 0..@channels.size {
    if @needs(@channels[index], round, @now) { visit(edit self, index) }
  }
}

fn Network.greet(edit self, index: Size) {
  Channel { asker, giver, .. } = @channels[index]
  if @loses_packet(index, :greetings, :hello) { return }
  hello = @radio(asker).hello()
  heard = @radio(giver).hear(hello)
  if heard.is_new_meeting { @journal.meetings.increment((giver, asker)) }
  if heard.has_learned { @mark_news(giver) }
  @record_drops(giver, heard.dropped)

  deliveries = @radio(giver).deliveries(asker)
  if deliveries.is_empty() { return }
  for transfer in deliveries {
    if @loses_packet(index, :greetings, :message(transfer.message.id)) { continue }
    _ = @hand_over(asker, transfer)
  }

  if @loses_packet(index, :greetings, :receipts) { return }
  receipts = copy @radio(asker).bag.receipts
  dropped = @radio(giver).hear_receipts(receipts)
  @mark_news(giver)
  @record_drops(giver, dropped)
}

// Returns what the giver would answer to the asker's Summary.
fn Network.offers(self, channel: Channel) -> List<Transfer> {
  @radio(channel.giver).offers(@radio(channel.asker).summary())
}

// Returns the copies that reach the asker in answer to its Summary.
fn Network.send_copies(edit self, index: Size) -> List<Transfer> {
  // A copy that the asker would take reaches it, or else is tried again in the next minute.
  claim if @radios.get(Int(@channels[index].asker)) is some(asker)
      and @radios.get(Int(@channels[index].giver)) is some(giver) {
    every sent in giver.offers(asker.summary()) {
      if asker.would_take(sent) {
        result.has(sent) or @channels[index].is_due(:copies, @now + 1)
      }
    }
  }

  claim identical(@radios, old @radios)

  if @loses_packet(index, :copies, :summary) { return [] }
  channel = @channels[index]
  var copies = @offers(channel)
  if channel.loss == 0 { return copies }

  // Some of a backlog is lost in every minute, so only a copy that would be taken is tried again.
  is_missed = copies.any(sent => {
    @is_lost(channel, :message(sent.message.id)) and @radio(channel.asker).would_take(sent)
  })

  if is_missed { @mark_retry(index, :copies) }
  copies.retain(sent => not @is_lost(channel, :message(sent.message.id)))
  copies
}

// Records a delivery or a copy, and leaves any eviction for the caller to record.
fn Network.hand_over(edit self, taker: RadioId, transfer: Transfer) -> Arrival {
  Transfer { giver, message, .. } = transfer
  arrival = @radio(taker).receive(transfer)
  happening: Happening = match arrival {
    :refused(_) => return arrival
    :delivered => {
      giver_score = @radio(giver).book.score(taker)
      :delivered(Delivery { giver, giver_score, path: message.path })
    }
    :carried(hop, _) => :copied(hop)
  }

  @journal.record(@now, message.id, happening)
  @mark_news(taker)
  arrival
}

fn Network.record_drops(edit self, id: RadioId, dropped: [Message]) {
  for message in dropped { @journal.record(@now, message.id, :dropped_on_receipt(id)) }
}
