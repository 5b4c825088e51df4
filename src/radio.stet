// The rules that each radio follows. It knows only its own state and the packets that reach it, and
// any packet may be lost.
//
// Two linked radios each send a Hello, which is answered with the messages that are addressed to
// its sender. Once they've both learned from that, each sends a Summary, which is answered with the
// messages that its sender would carry better. A Hello has the learned scores, and a Summary and a
// Transfer have the carrier scores, which are at the top for a destination that's in range.
part flicker

import bitset { BitSet }
import ./mailbag { Mailbag, Receipts, Refusal, Share, has_receipt }
import ./messages { Hop, Message, MessageId, has_come }
import ./minutes { Minute }
import ./score_book { RadioId, ScoreBook, Scores, score_for }
import ./scores { Score }

pub data Hello { from: RadioId, known: Scores, receipts: Receipts }
pub data Summary { from: RadioId, carrier_scores: Scores, held: Set<MessageId> }
pub data Transfer { giver: RadioId, giver_score: Score, message: Message }

// What a Hello changed.
pub data Heard { is_new_meeting: Bool, has_learned: Bool, dropped: List<Message> }

// What became of a Transfer.
pub type Arrival = delivered | carried(hop: Hop, evicted: Message?) | refused(Refusal)

pub type Radio { pub readonly id: RadioId, pub readonly book: ScoreBook, pub readonly bag: Mailbag }
  claim @book.owner == @id
  claim every method {
    @id == old @id and @bag.room == old @bag.room and @bag.share == old @bag.share
  }

  // Nothing that a radio hears can make it forget a receipt, or give up on its own message
  // before the deadline.
  claim every method {
    every id: MessageId {
      if has_receipt(old @bag.receipts, id) { has_receipt(@bag.receipts, id) }
    }
  }

  claim every method {
    every message in (old @bag).own() {
      @bag.own().has(message)
        or has_receipt(@bag.receipts, message.id)
        or has_come(message.deadline, @book.now)
    }
  }

  // **Deadlines.** Only the clock can leave a radio with a message whose deadline has come, and
  // `drop_expired` then takes it away.
  claim every method {
    if (old self).is_in_time() and @book.now == old @book.now { @is_in_time() }
  }

// Whether every message that the radio holds is still before its deadline.
spec fn Radio.is_in_time(self) -> Bool {
  every message in @bag.own() + @bag.cargo {
    if message.deadline is some(deadline) { @book.now < deadline }
  }
}

pub fn Radio.new(id: RadioId, room: Size, share: Share? = none) -> Radio {
  claim result.id == id and result.bag.room == room and result.bag.share == share
  claim result.bag.own().is_empty() and result.bag.cargo.is_empty() and result.book.known.is_empty()
  claim every message: MessageId { not has_receipt(result.bag.receipts, message) }

  Radio { id, book: ScoreBook(id), bag: Mailbag(room, share) }
}

// src/flicker.stet proves that these three and `hear` count a flickering link as one meeting.
pub fn Radio.advance_to(edit self, now: Minute) {
  claim @book.now == now and identical(@bag, old @bag)

  @book.advance_to(now)
}

pub fn Radio.link_up(edit self, peer: RadioId) {
  claim @book.now == old @book.now and identical(@bag, old @bag)

  @book.link_up(peer)
}

pub fn Radio.link_down(edit self, peer: RadioId) {
  claim @book.now == old @book.now and identical(@bag, old @bag)

  @book.link_down(peer)
}

pub fn Radio.write(edit self, take message: Message) {
  require message.path.is_empty() and not has_come(message.deadline, @book.now)
  claim is_permutation(@bag.own(), (old @bag).own() + [old message])
  claim identical(@bag.cargo, old @bag.cargo) and identical(@book, old @book)
  claim identical(@bag.receipts, old @bag.receipts)

  @bag.write(message)
}

// Drops the messages whose deadlines have come, and returns them. This is apart from `advance_to`,
// since a wipe comes between the two.
pub fn Radio.drop_expired(edit self) -> List<Message> {
  claim @is_in_time()

  // Nothing is dropped early, or without being reported, and nothing is added.
  claim every message: Message {
    result.has(message)
      == (((old @bag).own().has(message) or (old @bag.cargo).has(message))
        and message.deadline is some(deadline)
        and deadline <= @book.now)
  }

  claim every message: Message {
    @bag.own().has(message) == ((old @bag).own().has(message) and not result.has(message))
      and @bag.cargo.has(message) == ((old @bag.cargo).has(message) and not result.has(message))
  }

  // It makes no receipt, and changes no score.
  claim identical(@bag.receipts, old @bag.receipts) and identical(@book, old @book)

  @bag.drop_expired(@book.now)
}

pub fn Radio.hello(self) -> Hello {
  claim result.from == @id and identical(result.known, @book.known)
  claim identical(result.receipts, @bag.receipts)

  Hello { from: @id, known: @book.known, receipts: @bag.receipts }
}

// Whether the radio holds what it did before, less just the messages whose receipts it now knows,
// and `dropped` lists those.
spec fn Radio.has_dropped_delivered(self, before: Mailbag, dropped: [Message]) -> Bool {
  is_permutation(@bag.own(), before.own().filter(held => not has_receipt(@bag.receipts, held.id)))
    and @bag.cargo == before.cargo.filter(held => not has_receipt(@bag.receipts, held.id))
    and is_permutation(
      dropped,
      (before.own() + before.cargo).filter(held => has_receipt(@bag.receipts, held.id)),
    )
}

pub fn Radio.hear(edit self, hello: Hello) -> Heard {
  // However much a radio says, the score for it rises only at the start of a meeting.
  claim result.is_new_meeting or @book.score(hello.from) == (old @book).score(hello.from)

  // Any other score that changes is borrowed, so it rises, and stays below the lender's.
  claim every other: RadioId {
    other == hello.from
      or @book.score(other) == (old @book).score(other)
      or (old @book).score(other) < @book.score(other) < score_for(hello.known, other)
  }

  // A new meeting closes 30% of the distance to the top.
  spec before = (old @book).score(hello.from)
  claim if result.is_new_meeting {
    @book.score(hello.from) == before + (10_000 - before) * 3 / 10
  }

  // It does borrow, for every third radio, and exactly half of the two scores' product.
  claim every other: RadioId {
    if other != hello.from and other != @id {
      lent = @book.score(hello.from) * score_for(hello.known, other) / 20_000
      @book.score(other) == max((old @book).score(other), lent)
    }
  }

  // A radio knows every receipt that it has been told of.
  claim every id: MessageId {
    has_receipt(@bag.receipts, id)
      == (has_receipt(old @bag.receipts, id) or has_receipt(hello.receipts, id))
  }

  claim @has_dropped_delivered(old @bag, result.dropped) and @book.now == old @book.now

  is_new_meeting = @book.count_meeting(hello.from)
  has_borrowed = @book.borrow(hello.from, hello.known)
  has_new_receipts = not @bag.receipts.has_all(hello.receipts)
  dropped = @hear_receipts(hello.receipts)
  Heard { is_new_meeting, has_learned: is_new_meeting or has_borrowed or has_new_receipts, dropped }
}

// Returns the messages that the receipts made this radio drop.
pub fn Radio.hear_receipts(edit self, receipts: Receipts) -> List<Message> {
  claim every id: MessageId {
    has_receipt(@bag.receipts, id)
      == (has_receipt(old @bag.receipts, id) or has_receipt(receipts, id))
  }

  claim @has_dropped_delivered(old @bag, result) and identical(@book, old @book)

  @bag.add_receipts(receipts)
}

fn Radio.transfer(self, message: Message) -> Transfer {
  Transfer { giver: @id, giver_score: @book.carrier_score(message.destination), message }
}

// Whether this is a message that the radio holds, unchanged, under its own name and with its real
// score. Claims use this in place of `transfer`, so that a slip there can't change them too.
spec fn Radio.is_honest(self, sent: Transfer) -> Bool {
  (@bag.own().has(sent.message) or @bag.cargo.has(sent.message))
    and sent.giver == @id
    and sent.giver_score == @book.carrier_score(sent.message.destination)
}

// Returns the answer to a Hello from `peer`.
pub fn Radio.deliveries(self, peer: RadioId) -> List<Transfer> {
  claim every sent in result { @is_honest(sent) }
  claim every sent in result {
    sent.message.destination == peer and not has_receipt(@bag.receipts, sent.message.id)
  }

  // None is held back.
  claim every message in @bag.own() + @bag.cargo {
    if message.destination == peer { result.any(sent => sent.message == message) }
  }

  @bag.select(message => message.destination == peer).map(message => @transfer(message))
}

pub fn Radio.summary(self) -> Summary {
  claim result.from == @id
  claim every other: RadioId {
    score_for(result.carrier_scores, other) == @book.carrier_score(other)
  }

  claim every id: MessageId { result.held.has(id) == @bag.holds(id) }

  Summary { from: @id, carrier_scores: @book.carrier_scores(), held: @bag.held_ids() }
}

// Returns the answer to a Summary.
pub fn Radio.offers(self, peer: Summary) -> List<Transfer> {
  claim every sent in result { @is_honest(sent) }

  // **Better carriers.** Only a strictly better carrier is offered a copy. Nothing is offered once
  // its receipt is known, or to a carrier that has it.
  claim every sent in result {
    score_for(peer.carrier_scores, sent.message.destination)
        > @book.carrier_score(sent.message.destination)
      and not has_receipt(@bag.receipts, sent.message.id)
      and not peer.held.has(sent.message.id)
  }

  // Nothing is copied that the radio could deliver itself right now.
  claim every sent in result { not @book.is_in_range(sent.message.destination) }

  // A better carrier is offered every message that it lacks.
  claim every message in @bag.own() + @bag.cargo {
    if score_for(peer.carrier_scores, message.destination)
          > @book.carrier_score(message.destination)
        and not peer.held.has(message.id) {
      result.any(sent => sent.message == message)
    }
  }

  // An ordinary message that has a deadline goes ahead of no urgent message, and of no newer one.
  claim every first in 0..result.size {
    every later in first..result.size {
      ahead = result[first].message
      behind = result[later].message
      if not ahead.is_urgent and ahead.deadline is not none {
        not behind.is_urgent and behind.id <= ahead.id
      }
    }
  }

  wanted = @bag.select_in_offering_order(message => {
    score_for(peer.carrier_scores, message.destination) > @book.carrier_score(message.destination)
      and not peer.held.has(message.id)
  })

  wanted.map(message => @transfer(message))
}

spec fn Radio.ranks_above(self, a: Message, b: Message) -> Bool {
  mailbag.outranks(a, b, other => @book.carrier_score(other))
}

// Returns why the radio won't take this as a delivery or a copy, or none if it will. It compares
// the scores again, since its Summary may have been out of date.
fn Radio.refusal(self, transfer: Transfer) -> Refusal? {
  message = transfer.message
  if has_receipt(@bag.receipts, message.id) { return :has_receipt }
  if has_come(message.deadline, @book.now) { return :too_late }
  if message.destination == @id { return none }
  if @bag.refusal(message, other => @book.carrier_score(other)) is some(refusal) { return refusal }
  if @book.carrier_score(message.destination) <= transfer.giver_score { return :no_better_score }
  none
}

pub fn Radio.would_take(self, transfer: Transfer) -> Bool { @refusal(transfer) is none }

// Whether a refused copy is to be received again once the minute's others have all arrived, since
// an ordinary one among them would open the share to it.
pub fn gets_second_try(transfer: Transfer, refusal: Refusal) -> Bool {
  transfer.message.is_urgent and refusal is :over_share
}

pub fn Radio.receive(edit self, transfer: Transfer) -> Arrival {
  spec id = transfer.message.id
  spec destination = transfer.message.destination
  spec is_late = transfer.message.deadline is some(deadline) and deadline <= (old @book).now
  spec is_over_share =
    (old @bag).has_share_of(destination) and not (old @bag).owes_room_to(transfer.message)

  // The network relies on this to tell which copies matter.
  claim (result is not :refused(_)) == (old self).would_take(transfer)

  // A message is delivered only to its destination, only once and only before its deadline.
  claim (result is :delivered)
    == (destination == @id and not has_receipt(old @bag.receipts, id) and not is_late)
  claim every other: MessageId {
    has_receipt(@bag.receipts, other)
      == (has_receipt(old @bag.receipts, other) or (other == id and result is :delivered))
  }

  // Taking delivery adds nothing to the bag, and removes nothing else.
  claim if result is :delivered {
    is_permutation(@bag.own(), (old @bag).own().filter(held => held.id != id))
      and @bag.cargo == (old @bag.cargo).filter(held => held.id != id)
  }

  // A carrier takes a copy only with the better score, and adds both scores to the copy's path.
  claim if result is :carried(hop, _) {
    hop.at == @book.now
      and hop.taker == @id
      and hop.taker_score == @book.carrier_score(destination)
      and hop.giver == transfer.giver
      and hop.giver_score == transfer.giver_score
      and hop.taker_score > hop.giver_score
      and @bag.cargo.last() is some(kept)
      and kept.id == id
      and kept.destination == destination
      and kept.is_urgent == transfer.message.is_urgent
      and kept.deadline == transfer.message.deadline
      and kept.path == transfer.message.path + [hop]
  }

  // A better carrier that has room takes any message that's new to it, in time and within its
  // share.
  claim if destination != @id
      and @book.carrier_score(destination) > transfer.giver_score
      and (old @bag.cargo).size < @bag.room
      and not (old @bag).holds(id)
      and not has_receipt(old @bag.receipts, id)
      and not is_late
      and not is_over_share {
    result is :carried(_, none)
  }

  // So does a full one, if it carries anything that ranks lower.
  claim if destination != @id
      and @book.carrier_score(destination) > transfer.giver_score
      and (old @bag.cargo).any(held => @ranks_above(transfer.message, held))
      and not (old @bag).holds(id)
      and not has_receipt(old @bag.receipts, id)
      and not is_late
      and not is_over_share {
    result is :carried(_, _)
  }

  // **Shares.** A destination that has its share gets no more, unless urgent mail is owed the room.
  claim if destination != @id and is_over_share { result is :refused(_) }

  // It never takes a second copy, and loses only the message that it reports as evicted.
  claim if result is :carried(_, evicted) {
    not (old @bag).holds(id)
      and @bag.own() == (old @bag).own()
      and @bag.cargo.size == (old @bag.cargo).size + (if evicted is none { 1 } else { 0 })
      and every held in old @bag.cargo { @bag.cargo.has(held) or evicted == held }
  }

  // It evicts only when it's full, and by urgency and then its own scores.
  claim if result is :carried(_, some(evicted)) {
    (old @bag.cargo).size == @bag.room and (old @bag.cargo).has(evicted)
  }

  claim if result is :carried(_, some(evicted)) {
    @ranks_above(transfer.message, evicted)
      and every held in old @bag.cargo { not @ranks_above(evicted, held) }
  }

  // **Urgent mail** never makes way for ordinary mail, and is never turned away for want of room
  // that ordinary mail is taking.
  claim if result is :carried(_, some(evicted)) and evicted.is_urgent { transfer.message.is_urgent }
  claim if result is :refused(_)
      and transfer.message.is_urgent
      and (old @bag.cargo).any(held => not held.is_urgent) {
    @book.carrier_score(destination) <= transfer.giver_score
      or (old @bag).holds(id)
      or has_receipt(old @bag.receipts, id)
      or is_late
  }

  // What the radio could deliver right now is evicted only if it's ordinary, for urgent mail.
  claim if result is :carried(_, some(evicted)) and @book.is_in_range(evicted.destination) {
    transfer.message.is_urgent and not evicted.is_urgent
  }

  claim identical(@book, old @book)
  claim if result is :refused(_) { identical(self, old self) }
  claim if has_receipt(old @bag.receipts, id) or is_late { result is :refused(_) }

  if @refusal(transfer) is some(refusal) { return :refused(refusal) }

  message = transfer.message
  if message.destination == @id {
    _ = @bag.add_receipts(BitSet.of([Int(message.id)]))
    return :delivered
  }

  hop = Hop {
    at: @book.now,
    giver: transfer.giver,
    giver_score: transfer.giver_score,
    taker: @id,
    taker_score: @book.carrier_score(message.destination),
  }

  kept = Message { ..message, path: message.path + [hop] }
  :carried(hop, @bag.stow(kept, other => @book.carrier_score(other)))
}

// **Between two radios.** A copy is offered exactly when the taker lacks it and its real score
// beats the giver's.
pub proof fn offers_follow_real_scores(giver: Radio, taker: Radio, message: Message) {
  claim giver.offers(taker.summary()).any(sent => sent.message == message)
    == ((giver.bag.own().has(message) or giver.bag.cargo.has(message))
      and taker.book.carrier_score(message.destination)
        > giver.book.carrier_score(message.destination)
      and not taker.bag.holds(message.id))
}

// **The mast.** A radio that's out of range of a message's destination never passes by one that's
// in range and lacks it, whatever the two have learned.
pub proof fn offers_to_a_radio_in_range(giver: Radio, taker: Radio, message: Message) {
  require giver.bag.own().has(message) or giver.bag.cargo.has(message)
  require taker.book.is_in_range(message.destination) and not taker.bag.holds(message.id)
  claim giver.book.is_in_range(message.destination)
    or giver.offers(taker.summary()).any(sent => sent.message == message)
}
