// A proof that a flickering link is one meeting, over a radio's whole life. Nothing calls it.
part of radio

// Each thing that the network can ask of a radio and that may change it. A new method that edits a
// Radio needs a case here, or the proof won't cover it.
pub type Call =
  | advance_to(Minute)
  | link_up(RadioId)
  | link_down(RadioId)
  | hear(Hello)
  | hear_receipts(Receipts)
  | write(Message)
  | drop_expired
  | receive(Transfer)

// What a bystander with a stopwatch knows of the link to one peer.
data Bystander {
  has_linked: Bool = false,
  is_linked: Bool = false,
  minutes_apart: Int = 0,   // How long the present break has lasted.
  has_heard: Bool = false,  // Whether a Hello has come since the last long break ended.
}

// Returns how often the clock will strike the hour between two times, once any meeting has ended.
fn Bystander.hours_after_meeting(self, from: Minute, to: Minute) -> Int {
  if @has_heard and @is_linked { return 0 }
  minutes_left = if @has_heard { max(10 - @minutes_apart, 0) } else { 0 }
  max(to / 60 - (from + minutes_left) / 60, 0)
}

// **One meeting.** Whatever calls a radio gets, for whatever radios, it counts a meeting with
// `peer` at the first Hello over a live link after a break of more than ten minutes, and at no
// other. Between those, the link's comings and goings neither raise the score nor let it fade.
// Outside a meeting, it does fade.
pub fn counts_each_meeting_once(
  id: RadioId,
  room: Size,
  share: Share?,
  peer: RadioId,
  calls: [Call],
) -> Bool {
  claim result

  var radio = Radio(id, room, share), seen = Bystander {}
  for call in calls {
    invariant seen.agrees_with(radio.book, peer)

    before = radio.book.score(peer)
    var expected = before
    match call {
      :advance_to(now) => {
        hours = seen.hours_after_meeting(radio.book.now, now)
        if not seen.is_linked { seen.minutes_apart += now - radio.book.now }
        radio.advance_to(now)
        prove seen.agrees_with(radio.book, peer)

        // Once the meeting is over, each hour lowers the score until it's gone.
        if radio.book.score(peer) > max(before - hours, 0) { return false }

        // Outside a meeting, the score may fade.
        if not seen.has_heard or seen.minutes_apart > 10 {
          expected = min(before, radio.book.score(peer))
        }
      }
      :link_up(other) => {
        radio.link_up(other)
        if other == peer {
          has_heard = seen.has_heard and seen.minutes_apart <= 10
          seen = Bystander { has_linked: true, is_linked: true, has_heard }
        }

        prove seen.agrees_with(radio.book, peer)
      }
      :link_down(other) => {
        radio.link_down(other)
        if other == peer { seen.is_linked = false }
        prove seen.agrees_with(radio.book, peer)
      }
      :hear(hello) => {
        heard = radio.hear(hello)
        if hello.from == peer {
          is_first = seen.is_linked and not seen.has_heard
          if heard.is_new_meeting != is_first { return false }
          if is_first { expected = scores.raised(before) }
          seen.has_heard = seen.has_heard or seen.is_linked
        } else {
          // A third radio may lend a better score.
          expected = max(before, radio.book.score(peer))
        }
      }
      :hear_receipts(receipts) => _ = radio.hear_receipts(receipts)
      :write(message) => radio.write(message)
      :drop_expired => _ = radio.drop_expired()
      :receive(transfer) => _ = radio.receive(transfer)
    }

    if radio.book.score(peer) != expected { return false }
  }

  true
}

// **In range.** The bystander agrees with the radio after every call above. So the score counts as
// 10,000 exactly while the link is up and the meeting has been counted, and otherwise as learned.
pub proof fn is_in_range_while_linked_and_heard(seen: Bystander, book: ScoreBook, peer: RadioId) {
  require seen.agrees_with(book, peer)
  claim book.is_in_range(peer) == (seen.is_linked and seen.has_heard)
  claim book.carrier_score(peer) == if book.is_in_range(peer) { 10_000 } else { book.score(peer) }
}

// **No pumping.** However its links come and go, and whenever Hellos arrive, a radio never counts
// two meetings with `peer` within ten minutes. This doesn't rely on the bystander's idea of a
// meeting.
pub fn meetings_are_spaced(
  id: RadioId,
  room: Size,
  share: Share?,
  peer: RadioId,
  calls: [Call],
) -> Bool {
  claim result

  var radio = Radio(id, room, share), counted_at: Minute? = none
  for call in calls {
    invariant if counted_at is some(at) { holds_off(radio.book, peer, at) }

    match call {
      :advance_to(now) => radio.advance_to(now)
      :link_up(other) => radio.link_up(other)
      :link_down(other) => radio.link_down(other)
      :hear(hello) => {
        heard = radio.hear(hello)
        if hello.from == peer and heard.is_new_meeting {
          if counted_at is some(at) and radio.book.now - at <= 10 { return false }
          counted_at = radio.book.now
        }
      }
      :hear_receipts(receipts) => _ = radio.hear_receipts(receipts)
      :write(message) => radio.write(message)
      :drop_expired => _ = radio.drop_expired()
      :receive(transfer) => _ = radio.receive(transfer)
    }
  }

  true
}

// Whether the meeting that was counted at `at` still stands, unless that was over ten minutes ago.
spec fn holds_off(book: ScoreBook, peer: RadioId, at: Minute) -> Bool {
  if book.now - at > 10 { return true }
  meeting = book.meetings.get(peer) else return false
  meeting.is_counted and at <= book.now and at <= (meeting.dropped_at else book.now)
}

spec fn Bystander.agrees_with(self, book: ScoreBook, peer: RadioId) -> Bool {
  meeting =
    book.meetings.get(peer) else return not @has_linked and not @is_linked and not @has_heard

  @has_linked and meeting.is_counted == @has_heard and match meeting.dropped_at {
    some(dropped) => not @is_linked and @minutes_apart == book.now - dropped
    none => @is_linked and @minutes_apart == 0
  }
}
