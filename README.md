# meets

`meets` simulates the radios that a tree-planting crew carries on its trucks and packs. The radios
learn who meets whom, and use that to get messages to remote camps. You give the program a *season*,
which is a text file of radios, meetings, messages and faults. It prints the path that each message
took, and the scores behind each handoff.

## Playing a season
In this season, seasons/first-trip.txt, a truck visits the camp, drives to town and goes back:

    radio town
    radio truck
    radio camp

    1 09:00 meet truck camp 30m
    1 16:00 send town camp Seedlings arrive on Friday
    1 17:00 meet town truck 20m
    2 09:00 meet truck camp 30m

Build the program, and play the season:

    stet release -o out/meets
    out/meets play seasons/first-trip.txt

It prints this report:

    Message 1, town to camp: Seedlings arrive on Friday
      Delivered in 17h 0m by town > truck > camp
        day 1 16:00  written on town
      * day 1 17:00  town (414) copied it to truck (2765)
      * day 2 09:00  truck (4643) delivered it
        day 2 09:00  truck got the receipt and dropped it

    Delivered 1 of 1 message, with a median wait of 17h 0m. 1 handoff to carriers, 0 evictions.

A number in parentheses is that radio's score for the message's destination at that moment. The truck
had met the camp, so its score beat town's and it got a copy. A 10000 would mean that the radio was in
range of the destination, since a learned score never gets that high. A `delivered it` line always
shows the learned score. A star marks the steps of the copy that arrived first. If any message has a
deadline, the report ends with separate totals for urgent and ordinary mail.

`play` has three options:
- `--scores` adds a table of the learned scores at the end of the season.
- `--seed N` changes which packets a lossy link loses.
- `--expire 2d` gives every ordinary message a deadline, that long after it's written.

`sample` makes up a season for two trucks, four packs, two camps and a town, of up to 3,650 days. You
can pipe it to `play`:

    out/meets sample --days 60 --seed 4 | out/meets play -

The program exits with 1 for a mistake in the season, with 2 for a wrong option or a file that can't
be read, and with 3 if the output can't be written.

## Writing a season
This season has every kind of line:

    # Declare each radio before it's used. By default it has room for 20 of other radios' messages.
    radio town
    radio truck room 8 share 6
    radio mast share 5
    radio camp

    # Events begin with a day and a time, and can be in any order. A length is like 20m, 3h or 2d.
    1 09:00 meet truck camp 30m
    1 16:00 send town camp Seedlings arrive on Friday
    1 17:00 urgent town camp 2d Bear on the east block
    2 06:00 meet town truck 20m loss 30%
    2 08:00 off truck 3h
    2 12:00 meet truck camp 1h
    3 08:00 wipe truck

The form is `radio NAME [room COUNT] [share COUNT]`, in that order. A `share` limits how much of the
room one destination can take. It's at least 1, and one that's larger than the room changes nothing.
Without one, there's no such limit.

`loss` is the chance that each packet is lost. A `meet` with `loss 100%` is no link at all, though
the season lasts until it ends. A radio that's `off` has no links but keeps its memory, and `wipe`
erases its messages, receipts and scores, but not its room or share.

An `urgent` message has a deadline, the given length after it's written. One from `send` is
*ordinary*, and has none without `--expire`. Either length is from 1m to 3660d. A deadline doesn't
lengthen the season, so one that falls after the season's end never comes.

An event has to begin by day 3660, and a `meet` or an `off` has to be over by the midnight that ends
that day. There's no limit on radios, messages or meetings.

## What each radio does
A radio keeps a score from 0 to 10,000 for reaching each other radio. All arithmetic rounds down.

- **Meeting** a radio raises the score for it by 30% of the distance to 10,000. A link that's back
  within ten minutes is the same meeting.
- **Borrowing.** Each time that A hears B's greeting, its score for C becomes at least half of A's
  for B × B's for C ÷ 10,000.
- **Fading.** On each hour, a score loses 1%, unless that meeting is still going on.
- **In range.** A radio is in range of another while their link is up and it has counted their
  present meeting, so not in a flicker's break. For copying and evicting, its score for that radio
  then counts as 10,000. What it has learned, and what it lends, stay as they are. Two radios that
  are both in range of a destination tie, so neither copies to the other, however lossy their links
  are.
- **Copying.** It delivers what's addressed to the radios that it hears. Then it copies other
  messages to any linked radio that has a strictly better score for their destination, and keeps its
  own copy. Urgency doesn't change who is offered one.
- **The order of offers.** It offers its own messages as they were written, and then those that it
  carries as they came. With `--expire`, only the urgent ones go in that order, and they go first. The
  ordinary ones follow, own and carried together, highest number first, even if no deadline ever comes.
- **Evicting.** It ranks every urgent message above every ordinary one, and by score within a kind.
  When it's full, it takes a message only in place of one that ranks lower, and evicts the lowest.
  Messages that were written on it take no room and are never evicted.
- **Shares.** Once it carries its share of messages for a destination, it refuses any further copy
  for that destination, and evicts nothing for it. There's one exception: while it carries any
  ordinary message, it takes an urgent one as if it had no share. So once a minute's copies have all
  arrived, the urgent ones that a share refused get one more try. Messages that were written on it
  don't count, and a share never stops it taking delivery.
- **Deadlines.** In the minute of a message's deadline, after any wipe and before any traffic, it
  drops the message, even if it's off or the message is its own. That's no eviction, and makes no
  receipt.
- **Receipts** start at the destination and spread at every meeting. A radio that has one drops that
  message and refuses it from then on.

The rules are in src/radio.stet and the files that it imports. A radio sees only its own state and the
packets that reach it, which src/network.stet carries. NOTES.md has the finer points.

## Limits
- An urgent batch can fill a radio despite its share, and a backlog of urgent mail can still expire
  on the road.
- A radio in range keeps its mail, however lossy its link.
- Being in range helps only the last carrier, so a chain of masts can go unused.
- A truck whose visits are 17 days or more apart can forget the camp.
- Hundreds of radios, or tens of thousands of messages through a small share, can take a minute or
  more.

## What's proved
`stet prove` shows that these hold for one radio, whatever packets reach it, until it's wiped. A radio
*carries* the copies that it has taken from others, and *holds* both those and its own messages.

- **Copying.** It sends a message only to its destination, or to a carrier that reports a strictly
  better score. It offers each message to every such carrier that asks and lacks it. Ordinary mail that
  has a deadline goes after urgent mail, newest first. It tells the truth about its scores and its
  mail, and adds each handoff to the copy's path.
- **Meetings.** A link that flickers counts as one meeting, however often it breaks. The radio is in
  range of another exactly while their link is up and it has counted that meeting.
- **Scores.** A learned score stays from 0 to 9,999. Meeting and borrowing raise it by exactly the
  amounts above, and once a meeting is over, each hour lowers it until it's gone.
- **Receipts.** It takes delivery only of its own mail, and of each message once. It never forgets a
  receipt, and never holds, offers or takes a message whose receipt it knows.
- **Room.** It never carries more than its room. It evicts only when it's full, and only its lowest
  ranking message, for one that ranks higher. It keeps its own messages until a receipt or a deadline.
- **Shares and urgent mail.** It never carries more ordinary messages for one destination than its
  share. While it carries any ordinary message, it never refuses an urgent one for want of room or
  share, and it never evicts an urgent message for an ordinary one.
- **Deadlines.** It takes no message at or after its deadline. When it's told to check, it drops
  exactly the messages whose deadlines have come.

Outside a radio, it's proved that a link with no loss never loses a packet, and that a lost packet
marks its link for another try, unless it's a copy that would have been refused. The median of a list
of waits is proved too.

## What's only tested
The proofs say what a radio does with a packet, and not that the packet is ever sent. So the network's
part is only tested: telling radios of their links and deadlines, making each copy in the minute that
it's due, trying a marked link again, and giving urgent copies their second try. So are the exact rate
of fading, the rest of the order of offers, wipes, reading a season, `sample` and the printed report.
`stet test --thorough --scripts` runs these tests:

- **The whole report** of random seasons, with every kind of fault, has to match that of a separate
  model, which sends every packet in every minute. It asks the program only which packets are lost.
- **The rules** are checked on every radio in every minute of other random seasons, and by worked
  examples in src/cases/.
- **Packets** have to be lost independently, at their link's rate, and in the same way for one seed.
- **Large seasons** are played by scripts, some under a time limit. They include 120 days of 51 radios
  and 6,000 messages, a backlog of 400,000 messages, and fifty packs that share a lossy camp.

## What's checked at run time
The program would stop if a radio's clock went back, or if a newly written message were already
overdue, had a path, or had a receipt on its radio.
