// What happened in a season, as seen from outside. No radio can read it.
import ./messages { Hop, MessageId }
import ./minutes { Minute }
import ./score_book { RadioId }
import ./scores { Score }
import ./season { Letter }

// `path` has the handoffs that brought this copy to `giver`. No score decides a delivery, so
// `giver_score` is the learned one.
pub data Delivery { giver: RadioId, giver_score: Score, path: List<Hop> }

pub data Eviction {
  radio: RadioId,
  score: Score,
  newcomer: MessageId,
  newcomer_score: Score,
  is_newcomer_urgent: Bool,
}

pub type Happening =
  | copied(Hop)
  | delivered(Delivery)
  | evicted(Eviction)
  | dropped_on_receipt(RadioId)
  | dropped_at_deadline(RadioId)
  | wiped(RadioId)

pub data Entry { at: Minute, happening: Happening }

// The life of one message and all of its copies.
pub data Story { written_at: Minute, letter: Letter, entries: List<Entry> = [] }

pub fn Story.first_delivery(self) -> (Minute, Delivery)? {
  for entry in @entries {
    if entry.happening is :delivered(delivery) { return (entry.at, delivery) }
  }

  none
}

pub data Journal {
  stories: List<Story> = [],                       // A MessageId is a position in this list.
  meetings: Map<(RadioId, RadioId), Int> = Map(),  // How often the first has counted the second.
}

pub fn Journal.begin_story(edit self, now: Minute, letter: Letter) -> MessageId {
  id = MessageId(@stories.size)
  @stories.push(Story { written_at: now, letter })
  id
}

pub fn Journal.record(edit self, now: Minute, id: MessageId, take happening: Happening) {
  @stories[Int(id)].entries.push(Entry { at: now, happening })
}
