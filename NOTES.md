# Notes

## Rules that must always hold
1. However urgent, my message is copied only to its destination, or to a carrier whose score for that
   destination is strictly better than the giver's.
2. Every score is a whole number from 0 to 10,000. For copying and evicting, a radio's score for one
   that it's in range of counts as 10,000, but being in range never changes anyone's learned score.
3. A flickering connection counts as one meeting. A flicker is a break of ten minutes or less.
4. A radio that knows that a message was delivered never holds, offers or takes it again.
5. A radio never carries more than it has room for, and evicts a message only for one that ranks
   strictly higher. Every urgent message ranks above every ordinary one, and within a kind the score
   decides. Once it carries its share for a destination, it refuses any further copy for it and evicts
   nothing, except that it never refuses room to an urgent message while it carries an ordinary one.
   Over a link with no loss, that holds whichever of the two came first in the minute.
6. A share never stops me writing a message on my radio, or taking delivery of mail that's addressed
   to it. My radio keeps my message until it learns of the delivery, the deadline comes or it's wiped.
7. No message is held, copied or delivered at or after its deadline, and none is dropped for its
   deadline before then.
8. The path that's printed is the one that the message took, with the scores that decided each step.
9. Each packet is lost at its link's rate, and a lost one that matters is tried again in the next
   minute. One season and seed give one report.
10. With no partial loss, a mid-season message that never leaves my radio changes nothing about the
    others but their numbers.
11. Whatever `sample` makes can be played.

## Other rules

### Links and packets
- Links work both ways, and carry any number of messages in a minute. Contacts between the same two
  radios that overlap are one link, with the lowest of their losses.
- A meeting counts once a radio hears the other's greeting while their link is up. So on a lossy
  link, one radio may be in range of the other before the other is in range of it.
- A break is timed from the latest drop, so a link that flickers all night is one meeting, and its
  score doesn't fade in all that time. After a flicker, being in range needs no new greeting.
- A greeting, a list of what a radio holds, each message and a delivery's receipt are separate
  packets. A message is sent only in answer to one of the first two, so it needs two to get through.
- Whether a packet is lost depends only on the seed, the link's loss, the minute, the two radios and
  what the packet is, which for a message is its number. Other traffic doesn't change it.

### Within a minute
- A wipe comes first. Messages are numbered in the order that they're sent, and within a minute in
  the file's order. Radios drop overdue messages, and greet each other, in the order that they were
  declared.
- A copy is made in the minute that it becomes due, whether a link came or went, or a delivery, a
  receipt or a deadline freed its place.
- The copies are all sent before any arrives, so each goes one hop in a minute, and the evictions are
  listed after them.
- They arrive link by link, whatever their urgency. So the first to arrive get a share's places, and
  an ordinary copy may be taken and evicted in one minute.
- The urgent copies that a share refused get their second try in the same order, and under the usual
  rules. They aren't sent again, so they can't be lost.

### Carrying mail
- Of messages that rank equally low, the one that has been carried longest is evicted.
- An urgent message that's taken over the share counts toward it, so a place is free only once the
  destination is below its share again.
- Receipts never expire.
- A message can be written on a radio that's off. It waits there, and the radio's scores still fade.
- To a linked radio a wipe is a flicker, but the wiped one counts a new meeting. If its own message
  comes back to it, it carries that like anyone else's, so it takes room and counts toward the share.

### The report
- A season ends when its last event does, and a deadline in that very minute takes effect. A later one
  may be past day 3660.
- An undelivered message has missed its deadline once that has come, even if a wipe took its last
  copy earlier.
- A wiped destination may take a message again. The report lists that, and counts only the first.
- Refusals aren't reported.
- The median wait is of the delivered messages, and of an even number it's the shorter middle one.

### Reading a season
- A `meet` with `loss 100%` is still checked for mistakes. At 99% it's a link like any other.
- A line that runs past day 3660 and has another mistake too gets the other mistake's error.
- A name is one word. Outside a comment, a control character other than a tab is refused, and so is
  a mark that changes the direction of text.
- A line ends in LF or CR LF. Any other line end, such as a lone CR, is refused even in a comment.
