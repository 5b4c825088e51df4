# Notes

## Open questions about the spec
- **Does rule 15 bind a season that's played with `--expire`?** The ticket that changed the order of
  offers lifts it only for partial loss, but its own cases change the reports of seasons that have
  `--expire` and no share. The cases are followed, so rule 15 now leaves out `--expire`.

## Rules that must always hold
1. However urgent, my message is copied only to its destination, or to a carrier whose score for that
   destination is strictly better than the giver's. For copying and evicting, a radio's score for one
   that it's in range of counts as 10,000.
2. A flickering connection counts as one meeting. A flicker is a break of ten minutes or less.
3. Every score is a whole number from 0 to 10,000.
4. A radio that knows that a message was delivered never holds, offers or takes it again.
5. A radio never carries more than it has room for, and evicts a message only for one that ranks
   strictly higher. Every urgent message ranks above every ordinary one, and within a kind the score
   decides.
6. My own radio keeps my message until it learns of the delivery or the deadline comes, unless the
   radio is wiped.
7. The path that's printed is the one that the message took, with the scores that decided each step.
8. Being in range never changes a learned score, the radio's own or anyone else's.
9. Whatever `sample` makes can be played.
10. No message is held, copied or delivered at or after its deadline, and none is dropped for its
    deadline before then.
11. A radio never evicts an urgent message for an ordinary one, nor refuses it room while carrying an
    ordinary one, whatever its share.
12. A season with no partial loss and no `urgent` line, played without `--expire`, gives the report
    that it gave before there were deadlines.
13. A radio that carries its share for a destination refuses any further copy for it, and evicts
    nothing, except where rule 11 makes it take an urgent one.
14. A share never stops me writing a message on my radio, or taking delivery of mail that's addressed
    to it.
15. A season with no partial loss and no `share`, played without `--expire`, gives the report that it
    gave before there were shares.
16. Each packet is lost at its link's rate, and a lost one that matters is tried again in the next
    minute. One season and seed give one report.
17. Over a link with no loss, no minute ends with a radio carrying ordinary mail when its share has
    kept out an urgent message that it was offered in that minute.
18. With no partial loss, a mid-season message that never leaves my radio changes nothing about the
    others but their numbers.

## Other rules
- A break is timed from the latest drop, so a link that flickers all night is one meeting, and its
  score doesn't fade in all that time.
- Being in range starts and stops in the minute that the link comes or goes, and any copy that
  becomes due is made in that minute. After a flicker it needs no new greeting.
- Links work both ways, and carry any number of messages in a minute. A copy goes one hop from
  carrier to carrier in a minute, and a lost packet is tried again in the next.
- A minute's copies are all sent before any arrives, so its evictions are listed after them.
- A greeting, a list of what a radio holds, each message and a delivery's receipt are separate
  packets. A message is sent only in answer to one of the first two, so it needs two to get through.
- A meeting counts once a radio hears the other's greeting while their link is up. So on a lossy
  link, one radio may be in range of the other before the other is in range of it.
- A `meet` with `loss 100%` is still checked for mistakes. At 99% it's a link like any other.
- Whether a packet is lost depends only on the seed, the link's loss, the minute, the two radios and
  what the packet is, which for a message is its number. Other traffic doesn't change it.
- Contacts between the same two radios that overlap are one link, with the lowest of their losses.
- Of messages that rank equally low, the one that has been carried longest is evicted. A newcomer
  that only ties is refused, and refusals aren't reported.
- A minute's copies arrive link by link, whatever their urgency, so an ordinary copy may be taken and
  evicted in one minute.
- A minute's first copies to arrive get a share's places. When a delivery, a receipt or a deadline
  frees one, a copy that's waiting for it is made in that minute.
- An urgent message that's taken over the share counts toward it, so a place is free only once the
  destination is below its share again.
- Once a minute's copies have all arrived, the urgent ones that a share refused in that minute get one
  more try, in the same order and under the usual rules. They aren't sent again, so they can't be lost.
- Receipts never expire, and nor does a message that has no deadline.
- A season ends when its last event does. A deadline in that very minute takes effect, and a later
  one never comes, even if it's past day 3660.
- A deadline's drops come after that minute's wipes and before its traffic, in the order that the
  radios were declared. A copy that the freed room makes due is made in that minute.
- An undelivered message has missed its deadline once that has come, even if a wipe took its last
  copy earlier.
- Messages are numbered in the order that they're sent, and within a minute in the file's order.
- A message can be written on a radio that's off. It waits there, and the radio's scores still fade.
- A wipe comes first in its minute. To a linked radio it's a flicker, but the wiped one counts a new
  meeting. If its own message comes back to it, it carries that like anyone else's, so it takes
  room and counts toward the share.
- The median wait is of the delivered messages, and of an even number it's the shorter middle one.
- A wiped destination may take a message again. The report lists that, and counts only the first.
- Radios that are linked at once greet each other in the order that they were declared.
- A line that runs past day 3660 and has another mistake too gets the other mistake's error.
- A name is one word. Outside a comment, a control character other than a tab is refused, and so is
  a mark that changes the direction of text.
- A line ends in LF or CR LF. Any other line end, such as a lone CR, is refused even in a comment.
