# meets

Simulates radios on trucks and crew packs that learn who meets whom, and use that to get messages to
remote planting camps. Given a season of meetings and faults, it prints each message's delivery path
and the scores behind each handoff.

Build it with `stet release -o out/meets`, and then:

    out/meets play seasons/first-days.txt --scores
    out/meets sample --days 60 --seed 4 | out/meets play -

`sample` makes up a season for two trucks, four packs, two camps and a town, of up to 3,650 days.
`play --scores` adds a table of the final scores, and `play --seed N` changes which packets a lossy
link loses. `play --expire 2d` gives every ordinary message a deadline, that long after it's written.
It exits with 1 for a mistake in the season, with 2 for a wrong option or a file that can't be read,
and with 3 if the output can't be written.

    Message 2, town to camp: Seedlings arrive on Friday
      Delivered in 17h 0m by town > truck > camp
        day 1 16:00  written on town
      * day 1 17:00  town (414) copied it to truck (2765)
      * day 2 09:00  truck (4643) delivered it
        day 2 09:00  truck got the receipt and dropped it
        day 2 17:00  town got the receipt and dropped it

A number in parentheses is that radio's score for the message's destination at that moment. A
10000 means that the radio was in range of the destination, since a learned score never gets that
high. A `delivered it` line and the `--scores` table always show learned scores. A star marks the
steps of the copy that arrived first.

    Message 3, town to pack, urgent, due before day 3 16:00: Bear on the east block
      Missed its deadline
        day 1 16:00  written on town
        day 3 16:00  town dropped it at its deadline

If any message has a deadline, the totals are followed by a line for each kind:

    Urgent: delivered 1 of 2, with a median wait of 2h 0m. 1 missed.
    Ordinary: delivered 0 of 0. 0 missed.

## A season

    # Declare each radio before it's used. By default it has room for 20 of other radios' messages.
    radio town
    radio truck room 8 share 6
    radio mast share 5
    radio camp

    # Events begin with a day and a time, and can be in any order. A length is like 20m, 3h or 2d.
    1 09:00 meet truck camp 30m
    1 16:00 send town camp Seedlings arrive on Friday
    1 17:00 urgent town camp 2d Bear on the east block
    2 06:00 meet town truck 20m loss 30%
    2 08:00 off truck 3h
    2 12:00 meet truck camp 1h
    3 08:00 wipe truck

The form is `radio NAME [room COUNT] [share COUNT]`, in that order. A `share` limits how much of the
room one destination can take. It's at least 1, and one that's larger than the room changes nothing.
Without one, there's no such limit.

`loss` is the chance that each packet is lost. A `meet` with `loss 100%` is no link at all, though
the season lasts until it ends. A radio that's `off` has no links but keeps its memory, and `wipe`
erases its messages, receipts and scores, but not its room or share.

An `urgent` message has a deadline, the given length after it's written. One from `send` is
*ordinary*, and has none without `--expire`. Either length is from 1m to 3660d. A deadline doesn't
lengthen the season, so one that falls after the season's end never comes.

An event has to begin by day 3660, and a `meet` or an `off` has to be over by the midnight that ends
that day. There's no limit on radios, messages or meetings.

## What each radio does
It keeps a score from 0 to 10,000 for reaching each other radio. All arithmetic rounds down.

- **Meeting** a radio raises the score for it by 30% of the distance to 10,000. A link that's back
  within ten minutes is the same meeting.
- **Borrowing.** Each time that A hears B's greeting, its score for C becomes at least half of A's
  for B × B's for C ÷ 10,000.
- **Fading.** On each hour, a score loses 1%, unless that meeting is still going on.
- **In range.** A radio is in range of another while their link is up and it has counted their
  present meeting, so not in a flicker's break. For copying and evicting, its score for that radio
  then counts as 10,000. What it has learned, and what it lends, stay as they are. Two radios that
  are both in range of a destination tie, so neither copies to the other, however lossy their links
  are.
- **Copying.** It delivers what's addressed to the radios that it hears. Then it copies other
  messages to any linked radio that has a strictly better score for their destination, and keeps its
  own copy. Urgency doesn't change who is offered one.
- **The order of offers.** It offers its own messages as they were written, and then those that it
  carries as they came. With `--expire`, only the urgent ones go in that order, and they go first. The
  ordinary ones follow, own and carried together, highest number first, even if no deadline ever comes.
- **Evicting.** It ranks every urgent message above every ordinary one, and by score within a kind.
  When it's full, it takes a message only in place of one that ranks lower, and evicts the lowest.
  Messages that were written on it take no room and are never evicted.
- **Shares.** Once it carries its share of messages for a destination, it refuses any further copy
  for that destination, and evicts nothing for it. There's one exception: while it carries any
  ordinary message, it takes an urgent one as if it had no share. So once a minute's copies have all
  arrived, the urgent ones that a share refused get one more try. Messages that were written on it
  don't count, and a share never stops it taking delivery.
- **Deadlines.** In the minute of a message's deadline, after any wipe and before any traffic, it
  drops the message, even if it's off or the message is its own. That's no eviction, and makes no
  receipt.
- **Receipts** start at the destination and spread at every meeting. A radio that has one drops that
  message and refuses it from then on.

The rules are in src/radio.stet, which sees only its own state and the packets that reach it.
src/network.stet carries the packets.

## Limits
- An urgent batch can fill a radio despite its share, and a backlog of urgent mail can still expire
  on the road.
- A radio in range keeps its mail, however lossy its link.
- Being in range helps only the last carrier, so a chain of masts can go unused.
- A truck whose visits are 17 days or more apart can forget the camp.
- Hundreds of radios, or tens of thousands of messages through a small share, can take a minute or
  more.

## What's proved
These hold for one radio, whatever packets reach it, until it's wiped. Where they speak of
copying or evicting, a score is 10,000 in range and the learned one otherwise. A radio *carries* the
copies that it has taken from others, and *holds* both those and the messages written on it.

- What it tells other radios is true: its name, its scores, its receipts and which messages it holds.
  What it offers or delivers is a message that it holds, unchanged, under its own name and score.
  The scores that it lends are the learned ones.
- It sends a message, however urgent, only to its destination or to a carrier that reports a strictly
  better score, and offers such a carrier every message that it doesn't report having. It carries a
  copy only if its own score beats the giver's. It adds the time, both names and both scores to the
  copy's path, and keeps its urgency and deadline.
- It offers an ordinary message that has a deadline after every urgent one, and after every one with
  a higher number.
- It takes delivery only of its own mail, and of each message at most once.
- It never holds, offers or takes a message whose receipt it knows. It never forgets a receipt, and
  has one only by taking delivery or by being told.
- It keeps a message that was written on it until it has the receipt or the deadline has come. It
  loses one that it carries only to a receipt, an eviction or the deadline.
- It takes neither a copy nor delivery of a message at or after its deadline. When it's told to check
  its deadlines, it drops exactly the messages whose deadlines have come, and changes no receipt or
  score. It then holds no overdue message for the rest of that minute.
- It never carries more than its room, which never changes. It evicts only when it's full. What it
  evicts ranks lowest of all that it carries, and lower than the newcomer.
- It never evicts an urgent message for an ordinary one, nor refuses it room while carrying an
  ordinary one, whatever its share.
- Its share never changes, and it never carries more ordinary messages than that for one destination.
  Urgent messages for one destination can go over the share, and can fill the whole room.
- Once a destination has its share, the radio refuses another copy for it and changes nothing, unless
  the copy is urgent and the radio carries an ordinary message, for any destination. A share never
  stops any other copy, a delivery or the writing of a message.
- It counts a meeting at the first greeting that it hears over a live link that's new, or back from a
  break of more than ten minutes, and at no other. That holds for any number of breaks, with any
  traffic from other radios in between. Through shorter breaks the score doesn't fade, and rises only
  if a third radio lends a better one. It never counts two meetings with one radio within ten
  minutes.
- It's in range of a radio exactly while their link is up and it has counted their present meeting.
  It then offers no carrier a message for that radio, and evicts one only if it's ordinary and the
  newcomer is urgent. No learned score reaches 10,000, and none changes when a link comes or goes.
- Raising, borrowing and fading stay within 0 to 10,000. It raises and borrows by exactly the amounts
  above, from learned scores alone, and a borrowed score is below its lender's. Time alone never
  raises a score, and once a meeting is over, each hour takes at least a point until none is left.

A few things are proved outside a radio. A link with no loss never loses a packet. A lost packet marks
its link to be tried again in the next minute, unless it's a copy that the carrier would have refused.
The median of a list of waits is its middle one.

The proofs stop there. They say what a radio does with a packet, and not that the packet is ever sent.
So it's only tested that a copy is made when it becomes due or its place is freed, and that an urgent
copy gets its second try at a share.

It's only tested that the network tells each radio of its links, has it check its deadlines on time,
carries packets unchanged, tries a marked link again and records what happened. So are working out a
deadline, keeping a share through a wipe, the rest of the order of a minute's copies, collecting the
waits and printing the report, including its paths.

## What's only tested
- **The exact rate of fading, and the whole report.** On random seasons of up to four days, with
  outages, wipes and lossy contacts, and with or without urgent messages, deadlines and shares, the
  report has to match that of a separate model, character for character. The model sends every packet
  in every minute, and asks the program only which are lost.
- **Mail that could arrive.** On random seasons, no minute ends with a radio carrying ordinary mail
  while its share keeps out an urgent offer over a link with no loss. With no partial loss, a message
  that never leaves its radio changes only the others' numbers. With `--expire`, a daily truck's places
  go to ordinary mail that will last the trip, if there is any.
- **The rules under partial loss.** On random seasons, tests look at every radio in every minute. A
  copy moves only over a live link from a radio that has it, a known receipt blocks it, a flicker
  counts once, a radio stays within its room and keeps its own messages, a link is tried until it has
  nothing left to carry, a copy that's due over a link with no loss is made in that minute, and the
  recorded paths, scores and holders are the real ones. Taking out the contacts that lose everything
  changes nothing but when the season ends. Nothing is held, copied or delivered from its deadline on,
  or dropped for it sooner, and a deadline that never comes changes only the order of offers. Only
  urgent mail puts a destination over its share, and a share that's no less than the room changes
  nothing.
- **The rate of loss.** Over 2,000 meetings at each of eight rates, each kind of packet has to get
  through as often as it should, to within four standard deviations. Eleven seeds each have to give
  their own report, and repeat it. Two packets have to be lost independently.
- **Reading a season, its last day, and `sample`,** mostly by examples. A script plays three made-up
  seasons of 3,650 days.
- **A large season.** A script plays 120 days of 51 radios and 6,000 messages, which takes a few
  seconds. It checks the printed paths, waits, holders and totals against the printed steps. Another
  gives the report of 400,000 messages a time limit, even when each has a deadline of its own, or
  they're all offered to a truck that has a share.
- **Speed under loss.** A script gives a time limit to 120 days of a backlog behind a lossy link, and of
  fifty packs that share a lossy camp. On random seasons, a crowd's links have to rest for most of the
  night at up to 50% loss, and mail that would be refused mustn't keep a link busy.

## What's checked at run time
The program would stop if a radio's clock went back, or if a newly written message were already
overdue, had a path, or had a receipt on its radio.
