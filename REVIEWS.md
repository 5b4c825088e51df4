# Reviews

## 2027-01-07, at 93d3489 (after shares)
Two bugs, and three things for the owner to decide. The program wasn't changed.

### What was tried
- 50,000 random seasons with rooms, shares, urgent mail, deadlines, flickers, outages and wipes, against
  a new minute-by-minute model. Steps, paths and scores agreed in all but 15. Each of those first
  differs as in bug 1, at an urgent copy to a radio with a share that took an ordinary one that minute.
- 20,000 lossy seasons, checking the printed steps against links, scores, deadlines, room, shares,
  stars and holders. Nothing was wrong.
- The edges of `share`, lengths, options and day 3660. Names such as `share` and `#x`, emoji, joiners,
  control characters, CR LF, UTF-16, an empty season, a season given twice, a symbolic link, a pipe, a
  folder, a full disk, and a report played as a season. Nothing was wrong.
- Large seasons: 3,650 days, 100,000 messages on one truck, 50 radios linked at once, and backlogs
  behind permanent links, which found bug 2.

### Bug 1: a waiting urgent message misses its deadline, unless something unrelated happens
    radio depot
    radio town
    radio truck share 1
    radio camp
    radio pack
    radio spare
    1 05:00 meet truck camp 5m
    1 06:00 meet truck pack 50m
    1 06:00 meet truck depot 50m
    1 06:00 meet truck town 50m
    1 06:10 urgent town camp 2h Fire
    1 06:10 urgent town camp 2h Bear
    1 06:30 send depot pack Boots
    1 08:00 meet truck camp 20m

**Right answer:** Bear is copied to the truck, and delivered at 08:00. The share refuses it at 06:10, but
the truck takes the ordinary Boots at 06:30, while it's still linked to town with no loss. README.md
says that a radio that carries an ordinary message "takes an urgent one as if it had no share", and that
a copy that's due "is made in that minute". NOTES.md says that a refused urgent copy "is taken in the
minute after the radio takes an ordinary one". So it's due at 06:30, or at 06:31 at the latest.

**What happened:** Bear is never copied, and the report says `Missed its deadline`. Add the line
`1 06:30 send town spare`, whose message never leaves town, and Bear is copied at 06:30 and delivered.

Bear is also never copied if Boots is written on town in place of depot, against the same line of
NOTES.md. The owner's answer to the first question below bears on both cases.

### Bug 2: a backlog behind a lasting lossy link takes minutes to play
This has four radios, 120 days and 60 messages a day:

    python3 - > season.txt <<'END'
    print("radio town\nradio depot\nradio truck room 8 share 6\nradio camp")
    print("1 00:00 meet town depot 120d loss 30%")
    for d in range(1, 121):
        print(f"{d} 06:00 send town camp\n{d} 06:00 send depot camp\n" * 30, end="")
        print(f"{d} 08:00 meet depot truck 20m\n{d} 12:00 meet truck camp 20m")
    END

**Right answer:** the same report in seconds. It has only 734 handoffs and 714 deliveries. README.md
sets no limit on messages, and its own 120 days of 51 radios and 6,000 messages take a few seconds.

**What happened:** `play` took 2m 12s in a release build, and 2m 7s without the share. It took 15 s with
a third of the mail, 9 s with `loss 0%`, and 5 s with `--expire 7d`.

### For the owner to decide
Each of these is as README.md or NOTES.md says, but could hurt.

1. **Should one ordinary message switch the share off for an urgent batch?** This is the open question
   in NOTES.md. The ticket refuses "any further copy", and the exception can cost urgent mail too:

       radio town
       radio truck room 3 share 1
       radio camp
       radio pack
       1 04:00 meet truck pack 5m
       1 05:00 meet truck camp 5m
       1 06:00 send town pack Boots
       1 06:01 urgent town camp 1d
       1 06:01 urgent town camp 1d
       1 06:01 urgent town camp 1d
       1 06:02 urgent town pack 2h Bear
       1 07:00 meet town truck 5m
       1 08:00 meet truck pack 5m

   The camp takes all three places, Boots is evicted and Bear misses its deadline. Without Boots, the
   camp gets one place and Bear is delivered.
2. **Should two radios in range still tie, now that there are deadlines?** A truck is linked to the camp
   with `loss 99%`, and a mast is linked to both with no loss. The truck never gave the mast its urgent
   message, which missed a deadline of 12 hours.
3. **Is a very large batch through a small share worth speeding up?** Through a mast with `share 1`,
   10,000 messages took 3 s to play, and 40,000 took 42 s.

## 2027-01-07, at e7ab4d4 (a second look at the same code)
One more bug, which is about speed, and four more things for the owner to decide. No new wrong answer
was found. The program wasn't changed, so bugs 1 and 2 are still open.

### What was tried
- The promises that old reports don't change (rules 12 and 15 in NOTES.md): 10,000 lossy seasons, each
  with its own seed, against builds of 53bc8ec and 248fa9d. Every report matched.
- Those seasons with shares and deadlines, rewritten in ways that shouldn't matter: meetings and faults
  shuffled and repeated, meetings and outages split in two, all moved to day 3660, later events left out,
  and a bystander wiped in every minute. Only the order of two wipes in one minute differed, which
  follows the file and does no harm.
- The ticket's complaint, on eight sample seasons with weekly pay slips. With `share 6` on the trucks,
  all 72 messages for ben arrived within a week, against 4 without it.
- A season cut at every byte, 10,000 with words replaced, every Unicode character in a message, and the
  longest `sample` at the least and greatest seeds. Nothing was wrong.
- Up to 1,000 active radios, crowded camps, a room of 10,000, and ten years of steady mail. The camps
  found bug 3.

### Bug 3: a crowded camp with slight loss takes minutes to play, even with no mail
Fifty packs spend each night together for 120 days:

    python3 - > season.txt <<'END'
    for a in range(50): print(f"radio pack{a}")
    for d in range(1, 121):
        for a in range(50):
            for b in range(a): print(f"{d} 19:00 meet pack{a} pack{b} 10h loss 1%")
    END

**Right answer:** `Delivered 0 of 0 messages` in seconds. There's nothing to carry, README.md sets no
limit on meetings, and its own 120 days of 51 radios take a few seconds.

**What happened:** `play` took 2m 3s in a release build, against 5.5 s with `loss 0%`. Unlike bug 2, it
needs no backlog. The season in test/large.py also slows, from 4 s to 36 s, with `loss 10%` on its nights.

### For the owner to decide
Each of these follows from the rules as they stand, but could hurt. They're numbered on from the last review.

4. **Should a carrier's places go to mail that's about to expire?** A radio offers its oldest messages
   first, so with a backlog and `--expire`, deliveries can stop for good:

       python3 - > season.txt <<'END'
       print("radio town\nradio truck room 8 share 6\nradio camp")
       for d in range(1, 61):
           for h in range(24): print(f"{d} {h}:00 send town camp")
           print(f"{d} 06:00 meet town truck 20m\n{d} 12:00 meet truck camp 20m")
       END

   With `--expire 2d`, 6 of 1,440 messages arrive, and none after day 2. The truck takes six each morning,
   and all of them expire on the road. Without the share 125 arrive, and without `--expire` 354 do.
   `room 6` with no share is as bad.
5. **Should a borrowed score beat a route that's working now?** Being in range helps only the last
   carrier, so one visit from a truck can shut off a chain of masts:

       radio town
       radio relay
       radio mast
       radio camp
       radio truck
       1 00:00 meet town relay 2d
       1 00:00 meet relay mast 2d
       1 00:00 meet mast camp 2d
       1 06:00 meet truck camp 5m
       1 07:00 meet truck camp 5m
       1 09:00 meet truck town 5m
       1 10:00 urgent town camp 1d Fire

   Fire never leaves town, and misses its deadline. Without the 09:00 meeting, it arrives in 2m. And with
   six or more relays in a row, borrowed scores round down to 0, so town's mail never leaves at all.
6. **Should a truck forget a camp that it visits every three weeks?** A truck that meets town at 06:00
   and the camp at 12:00 carries town's mail if it does so every 16 days. At every 17, 18 or 21 days, its
   score has faded to 0 before each trip, and it carried nothing in 120 days.
7. **Are hundreds of radios worth speeding up?** With no loss, 120 days of 501 radios in 50 camps and
   6,000 messages took 2m 16s. With 201 radios they took 26 s.
