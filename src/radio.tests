const town_id = RadioId(0)
const truck_id = RadioId(1)
const camp_id = RadioId(2)
const letter = MessageId(0)

fn greet(edit a: Radio, edit b: Radio) {
  a.link_up(b.id)
  b.link_up(a.id)
  _ = a.hear(b.hello())
  _ = b.hear(a.hello())
}

// Returns a town that has a letter for the camp, a truck that has come to it from the camp, and the
// camp.
fn acquainted(deadline: Minute? = none) -> (Radio, Radio, Radio) {
  var town = Radio(town_id, 4), truck = Radio(truck_id, 4), camp = Radio(camp_id, 4)
  town.write(Message { id: letter, destination: camp_id, deadline })
  greet(edit truck, edit camp)
  truck.link_down(camp_id)
  greet(edit town, edit truck)
  (town, truck, camp)
}

fn only(transfers: [Transfer]) -> Transfer {
  [transfer] = transfers else panic("expected one transfer, but got {transfers.size}")
  transfer
}

test "a letter goes to the better carrier and then to its destination" {
  var (town, truck, camp) = acquainted()
  hop = Hop { at: 0, giver: town_id, giver_score: 450, taker: truck_id, taker_score: 3000 }
  expect town.deliveries(truck_id).is_empty()
  expect truck.receive(only(town.offers(truck.summary()))) == :carried(hop, none)
  expect town.offers(truck.summary()).is_empty()

  delivery = only(truck.deliveries(camp_id))
  expect delivery.message.path == [hop]
  expect camp.receive(delivery) == :delivered
  expect camp.receive(delivery) == :refused(:has_receipt)
}

test "an equal score isn't enough" {
  var (town, truck, _) = acquainted()
  var rival = Radio(RadioId(3), 4), camp = Radio(camp_id, 4)
  greet(edit rival, edit camp)
  rival.link_down(camp_id)
  expect truck.receive(only(town.offers(truck.summary()))) is :carried(_, _)
  expect rival.book.score(camp_id) == truck.book.score(camp_id)
  expect truck.offers(rival.summary()).is_empty()
  expect rival.receive(only(truck.deliveries(camp_id))) == :refused(:no_better_score)
}

test "two radios that are in range of the destination tie, whatever they've learned" {
  var (town, _, camp) = acquainted()
  var mast = Radio(RadioId(3), 4)
  greet(edit mast, edit camp)
  greet(edit town, edit camp)
  expect town.book.score(camp_id) > mast.book.score(camp_id)
  expect town.offers(mast.summary()).is_empty()
  expect mast.receive(only(town.deliveries(camp_id))) == :refused(:no_better_score)

  town.link_down(camp_id)
  expect mast.receive(only(town.offers(mast.summary()))) is :carried(_, none)
}

test "a copy is refused if the taker's score has faded since its summary" {
  var (town, truck, _) = acquainted()
  offer = only(town.offers(truck.summary()))
  truck.advance_to(1_000_000)
  expect truck.receive(offer) == :refused(:no_better_score)
}

test "a receipt travels in hellos, and stops both giving and taking" {
  var (town, truck, camp) = acquainted()
  offer = only(town.offers(truck.summary()))
  expect camp.receive(only(town.deliveries(camp_id))) == :delivered
  expect truck.hear(camp.hello()).has_learned
  expect truck.receive(offer) == :refused(:has_receipt)

  expect town.hear(truck.hello()).dropped == [offer.message]
  expect town.offers(truck.summary()).is_empty() and town.deliveries(camp_id).is_empty()
}

test "a hello that's heard twice changes nothing the second time" {
  var (town, truck, _) = acquainted()
  expect town.hear(truck.hello())
    == Heard { is_new_meeting: false, has_learned: false, dropped: [] }
}

test "a hello that comes before its link is up isn't a second meeting" {
  var town = Radio(town_id, 4)
  hello = Radio(truck_id, 4).hello()

  // Yesterday's link lost every packet.
  town.link_up(truck_id)
  town.link_down(truck_id)
  town.advance_to(1440)

  _ = town.hear(hello)
  town.link_up(truck_id)
  _ = town.hear(hello)
  expect town.book.score(truck_id) == 3000
}

test "a letter is kept until the minute of its deadline, and nobody takes it from then on" {
  var (town, truck, camp) = acquainted(deadline: 30)
  offer = only(town.offers(truck.summary()))
  town.advance_to(29)
  expect town.drop_expired().is_empty() and town.bag.holds(letter)

  town.advance_to(30)
  expect town.drop_expired() == [offer.message] and not town.bag.holds(letter)

  truck.advance_to(30)
  camp.advance_to(30)
  expect truck.receive(offer) == :refused(:too_late) and camp.receive(offer) == :refused(:too_late)
  expect not has_receipt(town.bag.receipts, letter) and not has_receipt(camp.bag.receipts, letter)
}
