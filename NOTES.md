# Notes

## Open questions about the spec
SPEC.md is a brief, so these were decided here.
- **How long a break is only a flicker?** Ten minutes or less, counted from the latest drop. So a
  link that flickers all night is one meeting.
- **Does a score fade while the two radios are still together?** No. An unbroken link is one
  meeting, so otherwise a mast that's always in range of a camp would forget that camp.
- **May a radio evict a message that was written on it?** No, since it may be the only copy. Such
  messages take none of the room that it has for other radios' messages.

## Rules that must always hold
1. My message is copied only to its destination, or to a carrier whose score for that destination is
   strictly better than the giver's.
2. A flickering connection counts as one meeting.
3. Every score is a whole number from 0 to 10,000.
4. A radio that knows that a message was delivered never holds, offers or takes it again.
5. A radio never carries more than it has room for, and evicts a message only for one that it has a
   better score for.
6. My own radio keeps my message until it learns of the delivery, unless the radio is wiped.
7. The path that's printed is the one that the message took, with the scores that decided each step.
