// Decides which packets a lossy link loses. A packet's fate depends only on the seed and on which
// packet it is, so the network can skip the ones that would change nothing without changing the
// rest.
import random
import ./messages { MessageId }
import ./minutes { Minute }
import ./score_book { RadioId }
import ./season { Percent }

pub type Content = hello | receipts | summary | message(MessageId)

pub data Packet { at: Minute, from: RadioId, to: RadioId, content: Content }

pub fn Packet.is_lost(self, loss: Percent, seed: Int) -> Bool {
  claim if loss == 0 { not result }
  claim if loss == 100 { result }

  if loss == 0 { return false }
  content = match @content {
    :hello => -1
    :receipts => -2
    :summary => -3
    :message(id) => Int(id)
  }

  var rng = random.new(seed)
  for part in [@at, Int(@from), Int(@to), content] { rng = random.stream(rng.next(), part) }
  rng.below(100) < loss
}
