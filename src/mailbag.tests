const far = RadioId(0)
const near = RadioId(1)

fn score(destination: RadioId) -> Score {
  if destination == near { 5000 } else { 100 }
}

fn message(id: Size, destination: RadioId) -> Message { Message { id: MessageId(id), destination } }

// Expects the bag to have a place for the message, and returns what it evicts.
fn Mailbag.accept(edit self, take newcomer: Message) -> Message? {
  expect @refusal(newcomer, score) is none
  @stow(newcomer, score)
}

test "a full bag evicts the longest carried of its lowest scores, and only for a better one" {
  var bag = Mailbag(3)
  expect bag.accept(message(0, near)) is none
  expect bag.accept(message(1, far)) is none
  expect bag.accept(message(2, far)) is none
  expect bag.refusal(message(3, far), score) == :no_room
  expect bag.accept(message(4, near)) == message(1, far)
  expect bag.cargo == [message(0, near), message(2, far), message(4, near)]
}

test "a radio's own messages take no room and are never evicted" {
  var bag = Mailbag(1)
  bag.write(message(0, far))
  expect bag.accept(message(1, far)) is none
  expect bag.accept(message(2, near)) == message(1, far)
  expect bag.held_ids() == Set.of([MessageId(0), MessageId(2)])
}

test "a bag with no room carries nothing for others" {
  var bag = Mailbag(0)
  expect bag.refusal(message(0, near), score) == :no_room
}

test "a message isn't held twice" {
  var bag = Mailbag(3)
  bag.write(message(0, far))
  expect bag.refusal(message(0, far), score) == :has_copy
  expect bag.accept(message(1, far)) is none
  expect bag.refusal(message(1, far), score) == :has_copy
}

test "a receipt drops its message and keeps it out" {
  var bag = Mailbag(3)
  bag.write(message(0, far))
  expect bag.accept(message(1, far)) is none
  expect bag.accept(message(2, far)) is none
  expect bag.add_receipts(BitSet.of([0, 1, 70])) == [message(0, far), message(1, far)]
  expect bag.held_ids() == Set.of([MessageId(2)])
  expect bag.refusal(message(each(0, 1, 70), near), score) == :has_receipt
}

fn urgent(id: Size, destination: RadioId) -> Message {
  Message { ..message(id, destination), is_urgent: true }
}

test "an urgent message ranks above every ordinary one, and by score among its own kind" {
  var bag = Mailbag(3)
  expect bag.accept(urgent(0, far)) is none
  expect bag.accept(message(1, near)) is none
  expect bag.accept(message(2, far)) is none
  expect bag.accept(urgent(3, far)) == message(2, far)
  expect bag.accept(urgent(4, far)) == message(1, near)
  expect bag.refusal(message(5, near), score) == :no_room
  expect bag.refusal(urgent(6, far), score) == :no_room
  expect bag.accept(urgent(7, near)) == urgent(0, far)
}

test "an urgent message doesn't evict a radio's own ordinary one" {
  var bag = Mailbag(0)
  bag.write(message(0, far))
  expect bag.refusal(urgent(1, near), score) == :no_room
}

test "own messages are dropped by deadline, and the rest are offered in order" (
  deadlines: List<u8?>,
  now: u8,
) {
  is_urgent = each(false, true)
  written = List.filled_by(deadlines.size, id => {
    Message { ..message(id, far), is_urgent, deadline: deadlines[id].map(at => Minute(at)) }
  })

  var bag = Mailbag(0)
  for letter in written { bag.write(letter) }
  expect bag.drop_expired(now).sorted_by(held => held.id)
    == written.filter(held => held.deadline is some(at) and at <= now)

  kept = written.filter(held => (held.deadline else 256) > now)
  expect bag.select_in_offering_order(_ => true)
    == if is_urgent {
      kept
    } else {
      kept.filter(held => held.deadline is none)
        + kept.filter(held => held.deadline is not none).reversed()
    }
}

test "own messages are offered before cargo, but ordinary ones with deadlines last and newest first" {
  expiring = List.filled_by(6, id => Message { ..message(id, far), deadline: 100 + id })
  var bag = Mailbag(4)
  for own in [message(0, far), expiring[2], urgent(3, far), expiring[5]] { bag.write(own) }
  for other in [urgent(7, far), expiring[1], message(6, far), expiring[4]] {
    expect bag.accept(other) is none
  }

  expect bag.select_in_offering_order(_ => true).map(held => Int(held.id))
    == [0, 3, 7, 6, 5, 4, 2, 1]
}

test "a destination that has its share is refused, even with room to spare or a lower rank to evict" {
  var bag = Mailbag(3, share: 2)
  expect bag.accept(message(0, near)) is none
  expect bag.accept(message(1, near)) is none
  expect bag.refusal(message(2, near), score) == :over_share
  expect bag.accept(message(3, far)) is none
  expect bag.refusal(message(4, near), score) == :over_share
  expect bag.cargo == [message(0, near), message(1, near), message(3, far)]
}

test "a destination that's below its share evicts as usual" {
  var bag = Mailbag(2, share: 2)
  expect bag.accept(message(0, far)) is none
  expect bag.accept(message(1, far)) is none
  expect bag.accept(message(2, near)) == message(0, far)
}

test "a radio's own messages neither count toward its share nor are stopped by it" {
  var bag = Mailbag(3, share: 1)
  bag.write(message(0, far))
  expect bag.accept(message(1, far)) is none
  bag.write(message(2, far))
  expect bag.held_ids().size == 3
}

test "a share doesn't refuse an urgent message while any ordinary one is carried" {
  var bag = Mailbag(3, share: 1)
  expect bag.accept(message(0, each(far, near))) is none
  expect bag.accept(urgent(1, far)) is none
  expect bag.accept(urgent(2, far)) is none
  expect bag.accept(urgent(3, far)) is some(evicted) and evicted.id == MessageId(0)
}

test "urgent messages count toward a share, and are held to it if no ordinary one is carried" {
  var bag = Mailbag(2, share: 1)
  bag.write(message(0, far))
  expect bag.accept(urgent(1, near)) is none
  expect bag.refusal(message(2, near), score) == :over_share
  expect bag.refusal(urgent(3, near), score) == :over_share
  expect bag.accept(urgent(4, far)) is none
  expect bag.refusal(urgent(5, near), score) == :over_share
}
