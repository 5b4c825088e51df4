// Whole reports that show what being in range does.
import server/scenarios
import ./tool { expect_output }

test "a mast that's in range of the camp beats a truck that has met it more often" with scenarios {
  input = """
    radio truck
    radio mast
    radio camp
    1 00:00 meet mast camp 10d
    2 09:00 meet truck camp 30m
    2 15:00 meet truck camp 30m
    2 16:00 send truck camp Seedlings arrive on Friday
    2 17:00 meet truck mast 10m
    9 09:00 meet truck camp 30m
    """

  expect_output("play - --scores", input, """
    Message 1, truck to camp: Seedlings arrive on Friday
      Delivered in 1h 1m by truck > mast > camp
        day 2 16:00  written on truck
      * day 2 17:00  truck (4875) copied it to mast (10000)
      * day 2 17:01  mast (3000) delivered it
        day 2 17:01  mast got the receipt and dropped it
        day 2 17:02  truck got the receipt and dropped it

    Delivered 1 of 1 message, with a median wait of 1h 1m. 1 handoff to carriers, 0 evictions.

    Each row's score (and meetings) for each column, at day 11 00:00:
              truck      mast      camp
    truck         -   433 (1)  2453 (3)
    mast    433 (1)         -  3000 (1)
    camp   2453 (3)  3000 (1)         -
    """)
}

test "a mast isn't in range during a flicker, and is in the minute that it ends" with scenarios {
  input = """
    radio camp
    radio mast
    radio truck
    1 06:00 meet truck camp 5m
    1 07:00 meet truck camp 5m
    1 08:00 meet mast camp 2h
    1 09:10 off camp 9m
    1 09:11 send truck camp Sent in a break
    1 09:12 meet truck mast 30m
    """

  expect_output("play - --scores", input, """
    Message 1, truck to camp: Sent in a break
      Delivered in 9m by truck > mast > camp
        day 1 09:11  written on truck
      * day 1 09:19  truck (4977) copied it to mast (10000)
      * day 1 09:20  mast (3000) delivered it
        day 1 09:20  mast got the receipt and dropped it
        day 1 09:20  truck got the receipt and dropped it

    Delivered 1 of 1 message, with a median wait of 9m. 1 handoff to carriers, 0 evictions.

    Each row's score (and meetings) for each column, at day 1 10:00:
               camp      mast     truck
    camp          -  3000 (1)  4927 (2)
    mast   3000 (1)         -  3486 (1)
    truck  4927 (2)  2970 (1)         -
    """)
}

test "a mast passes a message on in the minute that it goes out of range" with scenarios {
  input = """
    radio camp
    radio mast
    radio truck
    radio pack
    1 06:00 meet truck camp 5m
    1 07:00 meet truck camp 5m
    1 08:00 meet mast camp 30m
    1 08:10 meet mast truck 40m
    1 08:15 send pack camp Just too late for the mast
    1 08:29 meet pack mast 1m
    1 11:00 meet truck camp 5m
    """

  expect_output("play - --scores", input, """
    Message 1, pack to camp: Just too late for the mast
      Delivered in 2h 45m by pack > mast > truck > camp
        day 1 08:15  written on pack
      * day 1 08:29  pack (450) copied it to mast (10000)
      * day 1 08:30  mast (3000) copied it to truck (5028)
      * day 1 11:00  truck (6413) delivered it
        day 1 11:00  truck got the receipt and dropped it

    Delivered 1 of 1 message, with a median wait of 2h 45m. 2 handoffs to carriers, 0 evictions.

    Each row's score (and meetings) for each column, at day 1 11:05:
               camp      mast     truck      pack
    camp          -  2910 (1)  6413 (3)   139 (0)
    mast   2910 (1)         -  3456 (1)  2910 (1)
    truck  6413 (3)  2940 (1)         -   435 (0)
    pack    435 (0)  2910 (1)   511 (0)         -
    """)
}

test "being in range decides an eviction, and makes no room" with scenarios {
  input = """
    radio town
    radio camp
    radio mast room 1
    radio relay room 0
    radio pack
    1 05:00 meet mast town 5m
    1 05:30 meet mast town 5m
    1 06:00 meet mast camp 4h
    1 06:00 meet relay camp 4h
    1 07:00 send pack town Send propane
    1 07:05 meet pack mast 1m
    1 08:00 send pack camp Bear on the east block
    1 08:05 meet pack relay 5m
    1 08:30 meet pack mast 5m
    """

  expect_output("play - --scores", input, """
    Message 1, pack to town: Send propane
      Not delivered, and still held by mast, pack
        day 1 07:00  written on pack
        day 1 07:05  pack (749) copied it to mast (4998)
        day 1 08:30  mast (4948) evicted it for message 2 (10000)
        day 1 08:31  pack (1256) copied it to mast (4948)

    Message 2, pack to camp: Bear on the east block
      Delivered in 31m by pack > mast > camp
        day 1 08:00  written on pack
      * day 1 08:30  pack (761) copied it to mast (10000)
      * day 1 08:31  mast (3000) delivered it
        day 1 08:31  mast got the receipt and dropped it
        day 1 08:31  pack got the receipt and dropped it

    Delivered 1 of 2 messages, with a median wait of 31m. 3 handoffs to carriers, 1 eviction.

    Each row's score (and meetings) for each column, at day 1 10:00:
               town      camp      mast     relay      pack
    town          -     0 (0)  4849 (2)     0 (0)     0 (0)
    camp    726 (0)         -  3000 (1)  3000 (1)   746 (0)
    mast   4849 (2)  3000 (1)         -   757 (0)  4977 (2)
    relay   108 (0)  3000 (1)   445 (0)         -  2984 (1)
    pack   1230 (0)   745 (0)  4977 (2)  2984 (1)         -
    """)
}

test "a full radio evicts a message in the minute that it leaves its destination's range"
    with scenarios {
  input = """
    radio town
    radio truck room 1
    radio camp
    radio pack
    1 05:00 meet truck pack 5m
    1 05:30 meet truck pack 5m
    1 08:00 meet truck camp 31m
    1 08:20 meet town truck 30m
    1 08:30 send town camp Too late for the camp
    1 08:30 send town pack Your boots came
    """

  expect_output("play -", input, """
    Message 1, town to camp: Too late for the camp
      Not delivered, and still held by town
        day 1 08:30  written on town
        day 1 08:30  town (450) copied it to truck (10000)
        day 1 08:31  truck (3000) evicted it for message 2 (4948)

    Message 2, town to pack: Your boots came
      Not delivered, and still held by town, truck
        day 1 08:30  written on town
        day 1 08:31  town (742) copied it to truck (4948)

    Delivered 0 of 2 messages. 2 handoffs to carriers, 1 eviction.
    """)
}
