const far = RadioId(0)
const near = RadioId(1)

fn score(destination: RadioId) -> Score {
  if destination == near { 5000 } else { 100 }
}

fn message(id: Size, destination: RadioId) -> Message { Message { id: MessageId(id), destination } }

test "a full bag evicts the longest carried of its lowest scores, and only for a better one" {
  var bag = Mailbag(3)
  expect bag.stow(message(0, near), score) == :stowed
  expect bag.stow(message(1, far), score) == :stowed
  expect bag.stow(message(2, far), score) == :stowed
  expect bag.stow(message(3, far), score) == :refused
  expect bag.stow(message(4, near), score) == :replaced(message(1, far))
  expect bag.cargo == [message(0, near), message(2, far), message(4, near)]
}

test "a radio's own messages take no room and are never evicted" {
  var bag = Mailbag(1)
  bag.write(message(0, far))
  expect bag.stow(message(1, far), score) == :stowed
  expect bag.stow(message(2, near), score) == :replaced(message(1, far))
  expect bag.held_ids() == Set.of([MessageId(0), MessageId(2)])
}

test "a bag with no room carries nothing for others" {
  var bag = Mailbag(0)
  expect bag.stow(message(0, near), score) == :refused
}

test "a message isn't held twice" {
  var bag = Mailbag(3)
  bag.write(message(0, far))
  expect bag.stow(message(0, far), score) == :refused
  expect bag.stow(message(1, far), score) == :stowed
  expect bag.stow(message(1, far), score) == :refused
}

test "a receipt drops its message and keeps it out" {
  var bag = Mailbag(3)
  bag.write(message(0, far))
  expect bag.stow(message(1, far), score) == :stowed
  expect bag.stow(message(2, far), score) == :stowed
  expect bag.add_receipts(BitSet.of([0, 1, 70])) == [message(0, far), message(1, far)]
  expect bag.held_ids() == Set.of([MessageId(2)])
  expect bag.stow(message(each(0, 1, 70), near), score) == :refused
}

fn urgent(id: Size, destination: RadioId) -> Message {
  Message { ..message(id, destination), is_urgent: true }
}

test "an urgent message ranks above every ordinary one, and by score among its own kind" {
  var bag = Mailbag(3)
  expect bag.stow(urgent(0, far), score) == :stowed
  expect bag.stow(message(1, near), score) == :stowed
  expect bag.stow(message(2, far), score) == :stowed
  expect bag.stow(urgent(3, far), score) == :replaced(message(2, far))
  expect bag.stow(urgent(4, far), score) == :replaced(message(1, near))
  expect bag.stow(message(5, near), score) == :refused
  expect bag.stow(urgent(6, far), score) == :refused
  expect bag.stow(urgent(7, near), score) == :replaced(urgent(0, far))
}

test "an urgent message doesn't evict a radio's own ordinary one" {
  var bag = Mailbag(0)
  bag.write(message(0, far))
  expect bag.stow(urgent(1, near), score) == :refused
}

test "own messages are dropped by deadline, and the rest are offered in the order written" (
  deadlines: List<u8?>,
  now: u8,
) {
  written = List.filled_by(deadlines.size, id => {
    Message { ..message(id, far), deadline: deadlines[id].map(at => Minute(at)) }
  })

  var bag = Mailbag(0)
  for letter in written { bag.write(letter) }
  expect bag.drop_expired(now).sorted_by(held => held.id)
    == written.filter(held => held.deadline is some(at) and at <= now)
  expect bag.select(_ => true) == written.filter(held => (held.deadline else 256) > now)
}

test "a destination that has its share is refused, even with room to spare or a lower rank to evict" {
  var bag = Mailbag(3, share: 2)
  expect bag.stow(message(0, near), score) == :stowed
  expect bag.stow(message(1, near), score) == :stowed
  expect bag.stow(message(2, near), score) == :refused
  expect bag.stow(message(3, far), score) == :stowed
  expect bag.stow(message(4, near), score) == :refused
  expect bag.cargo == [message(0, near), message(1, near), message(3, far)]
}

test "a destination that's below its share evicts as usual" {
  var bag = Mailbag(2, share: 2)
  expect bag.stow(message(0, far), score) == :stowed
  expect bag.stow(message(1, far), score) == :stowed
  expect bag.stow(message(2, near), score) == :replaced(message(0, far))
}

test "a radio's own messages neither count toward its share nor are stopped by it" {
  var bag = Mailbag(3, share: 1)
  bag.write(message(0, far))
  expect bag.stow(message(1, far), score) == :stowed
  bag.write(message(2, far))
  expect bag.held_ids().size == 3
}

test "a share doesn't refuse an urgent message while any ordinary one is carried" {
  var bag = Mailbag(3, share: 1)
  expect bag.stow(message(0, each(far, near)), score) == :stowed
  expect bag.stow(urgent(1, far), score) == :stowed
  expect bag.stow(urgent(2, far), score) == :stowed
  expect bag.stow(urgent(3, far), score) is :replaced(evicted) and evicted.id == MessageId(0)
}

test "urgent messages count toward a share, and are held to it if no ordinary one is carried" {
  var bag = Mailbag(2, share: 1)
  bag.write(message(0, far))
  expect bag.stow(urgent(1, near), score) == :stowed
  expect bag.stow(message(2, near), score) == :refused
  expect bag.stow(urgent(3, near), score) == :refused
  expect bag.stow(urgent(4, far), score) == :stowed
  expect bag.stow(urgent(5, near), score) == :refused
}
