// The messages that one radio holds, and the delivery receipts that it knows.
import bitset { BitSet }
import ./messages { Message, MessageId, has_come }
import ./minutes { Minute }
import ./score_book { RadioId }
import ./scores { Score }

// The ids of messages that are known to have been delivered.
pub type Receipts = BitSet

pub fn has_receipt(receipts: Receipts, id: MessageId) -> Bool { receipts.has(Int(id)) }

// How many messages a radio will carry for any one destination.
pub type Share = Size where it >= 1

pub type Mailbag {
  pub readonly room: Size,
  pub readonly share: Share?,
  pub readonly cargo: List<Message> = [],  // These are other radios', in the order they came.
  pub readonly receipts: Receipts = BitSet.new(),

  // These were written here, and take none of the room. There may be a great many, so they're kept
  // by deadline, and one can be dropped without a search.
  written: Heap<Message> = Heap(),
}
  claim @cargo.size <= @room
  claim is_heap(@written.items(), is_due_sooner)
  claim every method { @room == old @room and @share == old @share }

  // **Shares.** No batch of ordinary mail takes more than its destination's share of a radio.
  claim if @share is some(share) {
    every destination: RadioId {
      @cargo.count(held => held.destination == destination and not held.is_urgent) <= share
    }
  }

  // **Receipts.** No message is held once its receipt is known, and no receipt is forgotten.
  claim every message in @own() { not has_receipt(@receipts, message.id) }
  claim every message in @cargo { not has_receipt(@receipts, message.id) }
  claim every method {
    every id: MessageId {
      if has_receipt(old @receipts, id) { has_receipt(@receipts, id) }
    }
  }

  // **Own messages.** Only a receipt or a deadline removes a message from the radio that it was
  // written on. Radio has the clock, and so says when.
  claim every method {
    every message in (old self).own() {
      @own().has(message) or has_receipt(@receipts, message.id) or message.deadline is not none
    }
  }

// Why a radio won't take a message.
pub type Refusal = has_receipt | too_late | no_better_score | over_share | no_room | has_copy

pub fn Mailbag.new(room: Size, share: Share? = none) -> Mailbag { Mailbag { room, share } }

fn is_due_sooner(a: Message, b: Message) -> Bool {
  a.deadline is some(at) and not has_come(b.deadline, at)
}

// Returns the messages that were written here, in no particular order.
pub fn Mailbag.own(self) -> [Message] { @written.unordered() }

fn Mailbag.is_full(self) -> Bool { @cargo.size == @room }

fn Mailbag.is_share_filled(self, destination: RadioId) -> Bool {
  @share is some(share) and @cargo.count(held => held.destination == destination) >= share
}

// Whether a copy that's to be dropped for its deadline has a place that others could be waiting
// for, in a full bag or a filled share.
pub fn Mailbag.has_place_freed_at(self, now: Minute) -> Bool {
  @cargo.any(held => {
    has_come(held.deadline, now) and (@is_full() or @is_share_filled(held.destination))
  })
}

pub fn Mailbag.holds(self, id: MessageId) -> Bool {
  claim result == any message in @own() + @cargo { message.id == id }

  @own().any(message => message.id == id) or @cargo.any(message => message.id == id)
}

pub fn Mailbag.has_mail_for(self, destinations: Set<RadioId>) -> Bool {
  @own().any(message => destinations.has(message.destination))
    or @cargo.any(message => destinations.has(message.destination))
}

pub fn Mailbag.held_ids(self) -> Set<MessageId> {
  claim every id: MessageId { result.has(id) == @holds(id) }

  var ids = Set<MessageId>()
  for message in @own() { ids.add(message.id) }
  for message in @cargo { ids.add(message.id) }
  ids
}

// Returns copies of the held messages that are wanted, in no particular order.
pub fn Mailbag.select(self, is_wanted: fn(Message) -> Bool) -> List<Message> {
  @own().filter(is_wanted) + @cargo.filter(is_wanted)
}

// **The order of offers.** The radio's own messages go as they were written, and then its cargo as
// it came. But the oldest of a backlog would expire on the road, so ordinary messages that have
// deadlines go last, and newest first.
pub fn Mailbag.select_in_offering_order(
  self,
  is_wanted: pure fn(Message) -> Bool,
) -> List<Message> {
  claim every message: Message {
    result.has(message) == ((@own().has(message) or @cargo.has(message)) and is_wanted(message))
  }

  own = @own().filter(message => not goes_last(message) and is_wanted(message))
  cargo = @cargo.filter(message => not goes_last(message) and is_wanted(message))
  last = @select(message => goes_last(message) and is_wanted(message))
  own.sorted_by(message => message.id) + cargo + last.sorted_by(message => -Int(message.id))
}

// Every ordinary message has a deadline with `--expire`, and none does without it.
fn goes_last(message: Message) -> Bool { not message.is_urgent and message.deadline is not none }

pub fn Mailbag.write(edit self, take message: Message) {
  require not has_receipt(@receipts, message.id)

  @written.push(message, is_due_sooner)
}

// Every urgent message ranks above every ordinary one, and within a kind the score decides.
fn rank(message: Message, score_of: pure fn(RadioId) -> Score) -> (Bool, Score) {
  (message.is_urgent, score_of(message.destination))
}

// Claims use this in place of `rank`, so that a slip there can't change them too.
pub spec fn outranks(a: Message, b: Message, score_of: pure fn(RadioId) -> Score) -> Bool {
  if a.is_urgent != b.is_urgent { return a.is_urgent }
  score_of(a.destination) > score_of(b.destination)
}

// A share gives way to the rule that urgent mail is never refused while ordinary mail is carried.
fn Mailbag.is_shut_out(self, message: Message) -> Bool {
  if @share is none { return false }
  if message.is_urgent and @cargo.any(held => not held.is_urgent) { return false }
  @is_share_filled(message.destination)
}

// Whether the share could be keeping out an urgent message.
pub fn Mailbag.may_shut_out_urgent(self) -> Bool {
  claim every message: Message {
    if message.is_urgent and @is_shut_out(message) { result }
  }

  @share is some(share) and @cargo.size >= share and @cargo.all(held => held.is_urgent)
}

// Whether one more copy would put a destination over its share. Claims use this and `owes_room_to`
// in place of `is_shut_out`, so that a slip there can't change them too.
pub spec fn Mailbag.has_share_of(self, destination: RadioId) -> Bool {
  @share is some(share) and @cargo.count(held => held.destination == destination) >= share
}

pub spec fn Mailbag.owes_room_to(self, message: Message) -> Bool {
  message.is_urgent and any held in @cargo { not held.is_urgent }
}

// Returns why the bag has no place for another radio's message, or none if it has one.
pub fn Mailbag.refusal(self, message: Message, score_of: pure fn(RadioId) -> Score) -> Refusal? {
  spec is_new = not @holds(message.id) and not has_receipt(@receipts, message.id)
  spec is_over_share = @has_share_of(message.destination) and not @owes_room_to(message)

  // A new message that its share allows is taken exactly when there's room, or it outranks one
  // that's carried.
  claim (result is none)
    == (is_new
      and not is_over_share
      and (@cargo.size < @room or any held in @cargo { outranks(message, held, score_of) }))
  claim (result == :over_share) == (is_over_share and not has_receipt(@receipts, message.id))

  if has_receipt(@receipts, message.id) { return :has_receipt }
  if @is_shut_out(message) { return :over_share }
  if @is_full() {
    newcomer = rank(message, score_of)
    if @cargo.all(held => rank(held, score_of) >= newcomer) { return :no_room }
  }

  // This comes last, since it searches all of the radio's own messages.
  if @holds(message.id) { :has_copy } else { none }
}

// Takes another radio's message. If the bag is full, it evicts one, and returns that.
pub fn Mailbag.stow(
  edit self,
  take message: Message,
  score_of: pure fn(RadioId) -> Score,
) -> Message? {
  proved require @refusal(message, score_of) is none
  claim (result is none) == ((old @cargo).size < @room)
  claim @cargo.last() == old message

  // **Eviction.** What's evicted has the lowest rank of all, which is below the newcomer's.
  claim if result is some(evicted) {
    outranks(old message, evicted, score_of)
      and every held in old @cargo { not outranks(evicted, held, score_of) }
  }

  // Nothing else is lost.
  claim every held in old @cargo { @cargo.has(held) or result == held }

  // The cargo stays in the order that it came, and of equals the first goes.
  claim if result is none { @cargo == old @cargo + [old message] }
  claim if result is some(evicted) {
    any at in 0..(old @cargo).size {
      (old @cargo)[at] == evicted
        and @cargo == (old @cargo)[..at] + (old @cargo)[at + 1..] + [old message]
        and every earlier in (old @cargo)[..at] { outranks(earlier, evicted, score_of) }
    }
  }

  if @cargo.size < @room {
    @cargo.push(message)
    return none
  }

  // Of equals, the one that came first goes, since it has had the most chances to be passed on.
  weakest = @cargo.find_min_by(held => rank(held, score_of)) else panic("one ranks lower")
  evicted = @cargo.remove(weakest)
  @cargo.push(message)
  evicted
}

// Adds these receipts, drops the messages that they're for, and returns those messages.
pub fn Mailbag.add_receipts(edit self, receipts: Receipts) -> List<Message> {
  claim every id: MessageId {
    has_receipt(@receipts, id) == (has_receipt(old @receipts, id) or has_receipt(receipts, id))
  }

  claim every held in old @cargo { @cargo.has(held) or has_receipt(receipts, held.id) }

  dropped = @select(message => has_receipt(receipts, message.id))
  @written.retain(message => not has_receipt(receipts, message.id), is_due_sooner)
  @cargo.retain(message => not has_receipt(receipts, message.id))
  @receipts.add_all(receipts)
  dropped
}

// Drops the messages whose deadlines have come, and returns them.
pub fn Mailbag.drop_expired(edit self, now: Minute) -> List<Message> {
  claim every message: Message {
    @own().has(message) == ((old self).own().has(message) and not has_come(message.deadline, now))
  }

  claim @cargo == (old @cargo).filter(message => not has_come(message.deadline, now))
  claim every message: Message {
    result.has(message)
      == (((old self).own().has(message) or (old @cargo).has(message))
        and has_come(message.deadline, now))
  }

  var dropped = @cargo.filter(message => has_come(message.deadline, now))
  @cargo.retain(message => not has_come(message.deadline, now))
  while @written.peek() is some(next) and has_come(next.deadline, now) {
    invariant every message in @own() { (old self).own().has(message) }
    invariant every message in (old self).own() { @own().has(message) or dropped.has(message) }
    invariant every message in dropped {
      ((old self).own().has(message) or (old @cargo).has(message))
        and has_come(message.deadline, now)
    }

    dropped.push(next)
    @written.pop(is_due_sooner)
  }

  // The soonest that's left isn't due, so none is.
  proof heap_root_is_minimum(@written.items(), is_due_sooner)
  dropped
}
