// Reports that show what a full radio evicts.
import server/scenarios
import ./tool { expect_first_story, expect_output }

test "a radio that passes a message on and evicts it in one minute does so in that order"
    with scenarios {
  input = """
    radio town
    radio truck room 1
    radio pack
    radio camp
    radio lake
    1 05:00 meet truck lake 1m
    1 05:10 send town lake
    1 05:20 meet town truck 1m
    1 07:00 meet truck camp 1m
    1 07:00 meet pack lake 1m
    1 07:10 send town camp
    1 07:30 meet town truck 1m
    1 07:30 meet truck pack 1m
    """

  expect_first_story("play -", input, """
    Message 1, town to lake
      Not delivered, and still held by town, pack
        day 1 05:10  written on town
        day 1 05:20  town (450) copied it to truck (3000)
        day 1 07:30  truck (2940) copied it to pack (3000)
        day 1 07:30  truck (2940) evicted it for message 2 (3000)
    """)
}

test "an urgent message evicts an ordinary one that has a better score" with scenarios {
  input = """
    radio town
    radio truck room 1
    radio camp
    radio pack
    1 06:00 meet truck pack 10m
    1 08:00 meet truck camp 10m
    1 09:00 meet truck camp 10m
    1 15:00 send town camp Seedlings arrive on Friday
    1 15:30 meet town truck 5m
    1 16:00 urgent town pack 2d Bear on the east block
    1 17:00 meet town truck 20m
    2 06:00 meet truck pack 10m
    2 09:00 meet truck camp 30m
    """

  expect_output("play -", input, """
    Message 1, town to camp: Seedlings arrive on Friday
      Not delivered, and still held by town
        day 1 15:00  written on town
        day 1 15:30  town (716) copied it to truck (4779)
        day 1 17:00  truck (4683) evicted it for urgent message 2 (2681)

    Message 2, town to pack, urgent, due before day 3 16:00: Bear on the east block
      Delivered in 14h 0m by town > truck > pack
        day 1 16:00  written on town
      * day 1 17:00  town (678) copied it to truck (2681)
      * day 2 06:00  truck (4643) delivered it
        day 2 06:00  truck got the receipt and dropped it

    Delivered 1 of 2 messages, with a median wait of 14h 0m. 2 handoffs to carriers, 1 eviction.
    Urgent: delivered 1 of 1, with a median wait of 14h 0m. 0 missed.
    Ordinary: delivered 0 of 1. 0 missed.
    """)
}

test "urgent messages rank by score, and are copied only to a better carrier" with scenarios {
  input = """
    radio town
    radio truck room 2
    radio camp
    radio pack
    radio ana
    1 05:00 meet truck pack 5m
    1 06:00 meet truck camp 5m
    1 06:30 meet truck camp 5m
    1 07:00 urgent town pack 1d First
    1 07:00 urgent town pack 1d Second
    1 07:10 meet town truck 1m
    1 07:20 urgent town pack 1d Only ties
    1 07:20 urgent town camp 1d Scores higher
    1 07:30 meet town truck 1m
    1 07:40 meet ana camp 5m
    1 08:00 meet ana camp 5m
    1 08:20 meet ana camp 5m
    1 08:30 urgent ana camp 1d The truck is no better
    1 08:40 meet ana truck 1m
    """

  expect_output("play -", input, """
    Message 1, town to pack, urgent, due before day 2 07:00: First
      Not delivered, and still held by town
        day 1 07:00  written on town
        day 1 07:10  town (441) copied it to truck (2940)
        day 1 07:30  truck (2940) evicted it for urgent message 4 (5049)

    Message 2, town to pack, urgent, due before day 2 07:00: Second
      Not delivered, and still held by town, truck
        day 1 07:00  written on town
        day 1 07:10  town (441) copied it to truck (2940)

    Message 3, town to pack, urgent, due before day 2 07:20: Only ties
      Not delivered, and still held by town
        day 1 07:20  written on town

    Message 4, town to camp, urgent, due before day 2 07:20: Scores higher
      Not delivered, and still held by town, truck, ana
        day 1 07:20  written on town
        day 1 07:30  town (1287) copied it to truck (5049)
        day 1 08:40  truck (4998) copied it to ana (6555)

    Message 5, ana to camp, urgent, due before day 2 08:30: The truck is no better
      Not delivered, and still held by ana
        day 1 08:30  written on ana

    Delivered 0 of 5 messages. 4 handoffs to carriers, 1 eviction.
    Urgent: delivered 0 of 5. 0 missed.
    Ordinary: delivered 0 of 0. 0 missed.
    """)
}

test "an urgent message evicts one at 10000, which is copied again at the deadline" with scenarios {
  input = """
    radio town
    radio mast room 1
    radio camp
    radio pack
    1 06:00 meet mast pack 5m
    1 07:00 meet mast camp 5h
    1 08:00 send town camp Send the tallies
    1 08:00 urgent town pack 107m Back to camp
    1 08:10 meet town mast 3h
    """

  expect_output("play - --scores", input, """
    Message 1, town to camp: Send the tallies
      Delivered in 1h 48m by town > mast > camp
        day 1 08:00  written on town
        day 1 08:10  town (450) copied it to mast (10000)
        day 1 08:10  mast (10000) evicted it for urgent message 2 (2940)
      * day 1 09:47  town (450) copied it to mast (10000)
      * day 1 09:48  mast (3000) delivered it
        day 1 09:48  mast got the receipt and dropped it
        day 1 09:49  town got the receipt and dropped it

    Message 2, town to pack, urgent, due before day 1 09:47: Back to camp
      Missed its deadline
        day 1 08:00  written on town
        day 1 08:10  town (441) copied it to mast (2940)
        day 1 09:47  town dropped it at its deadline
        day 1 09:47  mast dropped it at its deadline

    Delivered 1 of 2 messages, with a median wait of 1h 48m. 3 handoffs to carriers, 1 eviction.
    Urgent: delivered 0 of 1. 1 missed.
    Ordinary: delivered 1 of 1, with a median wait of 1h 48m. 0 missed.

    Each row's score (and meetings) for each column, at day 1 12:00:
              town      mast      camp      pack
    town         -  2970 (1)   445 (0)   422 (0)
    mast  2970 (1)         -  3000 (1)  2822 (1)
    camp   445 (0)  3000 (1)         -   422 (0)
    pack     0 (0)  2822 (1)     0 (0)         -
    """)
}
