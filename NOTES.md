# Notes

## Open questions about the spec
SPEC.md is a brief, so these were decided here.
- **How long a break is only a flicker?** Ten minutes or less, counted from the latest drop. So a
  link that flickers all night is one meeting.
- **Does a score fade while the two radios are still together?** No. An unbroken link is one
  meeting, so otherwise a mast that's always in range of a camp would forget that camp.
- **May a radio evict a message that was written on it?** No, since it may be the only copy. Such
  messages take none of the room that it has for other radios' messages.
- **Should a link that loses everything keep a meeting going?** Today it does, once the meeting has
  been counted. Thirty daily contacts are 30 meetings and a score of 6649, but with a dead link
  between them they're one meeting and 3000, which never fades. The alternative is to end a meeting
  after ten minutes with nothing heard, which would also split meetings on very lossy links.
- **Should a radio that's linked to the destination right now count as the best carrier?** Today only
  scores count, and an unbroken link is one meeting. So a truck that visits a camp daily won't give
  its mail to a mast that could deliver it at once. The alternative is to raise a score for time
  spent together, or to report the top score while the link is up.
- **How long and how large may a season be?** There's no limit but 2^32 on a day or a length. Each
  hour of a link is played, so `36500d` takes a second and `4294967295d` most of a day. Each minute
  of a lossy one may be. Every radio fades every score each hour, so 2,000 radios that meet over six
  weeks take ten seconds, and each meeting looks at every message that's held. The alternative is to
  refuse a season past a size that the owner names.

## Rules that must always hold
1. My message is copied only to its destination, or to a carrier whose score for that destination is
   strictly better than the giver's.
2. A flickering connection counts as one meeting.
3. Every score is a whole number from 0 to 10,000.
4. A radio that knows that a message was delivered never holds, offers or takes it again.
5. A radio never carries more than it has room for, and evicts a message only for one that it has a
   better score for.
6. My own radio keeps my message until it learns of the delivery, unless the radio is wiped.
7. The path that's printed is the one that the message took, with the scores that decided each step.

## Other rules
- Links work both ways, and carry any number of messages in a minute. A copy goes one hop from
  carrier to carrier in a minute, and a lost packet is tried again in the next.
- A minute's copies are all sent before any arrives, so its evictions are listed after them.
- A greeting, a list of what a radio holds, each message and a delivery's receipt are separate
  packets. A message is sent only in answer to one of the first two, so it needs two to get through.
- A meeting counts once a radio hears the other's greeting while their link is up, so a link that
  loses everything raises no score.
- Contacts between the same two radios that overlap are one link, with the lowest of their losses.
- Of messages with equally low scores, the one that has been carried longest is evicted. A newcomer
  that only ties is refused, and refusals aren't reported.
- Messages and receipts don't expire within a season, which ends when its last event does.
- Messages are numbered in the order that they're sent, and within a minute in the file's order.
- A message can be written on a radio that's off. It waits there, and the radio's scores still fade.
- A wipe comes first in its minute. To a linked radio it's a flicker, but the wiped one counts a new
  meeting. If its own message comes back to it, it carries that like anyone else's.
- The median wait is of the delivered messages, and of an even number it's the shorter middle one.
- A wiped destination may take a message again. The report lists that, and counts only the first.
- Radios that are linked at once greet each other in the order that they were declared.
- `sample` makes up to 65,535 days.
- A name is one word. Outside a comment, a control character other than a tab is refused, and so is
  a mark that changes the direction of text.
- A line ends in LF or CR LF. Any other line end, such as a lone CR, is refused even in a comment.
