// Checks the rules on random seasons with every kind of fault, including partial packet loss.
import ./replay
import ./score_book { RadioId }
import ./season
import ./worlds { random_world }

// With random losses there's no single right answer, so this checks that the journal could be true.
test "under every fault, a copy moves only over a live link from a radio that has it" (seed: Int) {
  set_time_limit(120s)
  world = random_world(seed, [0, 30, 60, 90], :busy)
  network = replay.play(season.parse(world.text()), seed)
  for story in network.journal.stories {
    // The handoffs that brought each radio its copy. An offer may outlive a copy by its own minute.
    var held = Map.of_pairs([(story.letter.from, List<RadioId>())])
    var just_held = copy held, minute = -1, is_delivered = false
    for entry in story.entries {
      if entry.at != minute { just_held = held }
      minute = entry.at
      match entry.happening {
        :copied(hop) => {
          expect world.link(Int(hop.giver), Int(hop.taker), minute) is not none
          expect hop.taker_score > hop.giver_score and not held.has(hop.taker)
          expect just_held.has(hop.giver)
          held[hop.taker] = just_held[hop.giver] + [hop.taker]
        }
        :delivered(delivery) => {
          expect world.link(Int(delivery.giver), Int(story.letter.to), minute) is not none
          expect held.get(delivery.giver) == delivery.path.map(hop => hop.taker)
          expect not is_delivered
            or world.plans.any(plan => plan.kind is :wipe and plan.a == Int(story.letter.to))
          is_delivered = true
        }
        :evicted(eviction) => {
          expect eviction.score < eviction.newcomer_score
          expect held.swap_remove(eviction.radio) is some(path) and not path.is_empty()
        }
        :dropped_on_receipt(radio) => expect is_delivered and held.swap_remove(radio) is not none
        :wiped(radio) => expect held.swap_remove(radio) is not none
      }
    }
  }
}
