// A message, as the radios carry it.
import ./minutes { Minute }
import ./score_book { RadioId }
import ./scores { Score }

// Messages are numbered from 0, in the order that they're written.
pub type MessageId = distinct Int where it >= 0

// One handoff to a carrier, with both radios' scores for the message's destination.
pub data Hop { at: Minute, giver: RadioId, giver_score: Score, taker: RadioId, taker_score: Score }
  where taker_score > giver_score

// One copy of a message. Each copy remembers the way that it came.
pub data Message {
  id: MessageId,
  destination: RadioId,
  is_urgent: Bool = false,
  deadline: Minute? = none,
  path: List<Hop> = [],
}

// The minute of the deadline is itself too late.
pub fn has_come(deadline: Minute?, now: Minute) -> Bool { deadline is some(at) and at <= now }
