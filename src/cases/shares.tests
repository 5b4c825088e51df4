// Whole reports that show what a share keeps out, and when it gives way to urgent mail.
import server/scenarios
import ./tool { expect_output }

test "a share leaves room on a truck for another destination" with scenarios {
  input = """
    radio town
    radio truck room 3 share 2
    radio camp
    radio pack
    1 08:00 meet truck pack 5m
    1 09:00 meet truck camp 5m
    1 16:00 send town camp Pay slip 1
    1 16:00 send town camp Pay slip 2
    1 16:00 send town camp Pay slip 3
    1 16:00 send town pack Your boots came
    1 17:00 meet town truck 10m
    2 08:00 meet truck pack 5m
    2 09:00 meet truck camp 5m
    """

  expect_output("play -", input, """
    Message 1, town to camp: Pay slip 1
      Delivered in 17h 0m by town > truck > camp
        day 1 16:00  written on town
      * day 1 17:00  town (414) copied it to truck (2765)
      * day 2 09:00  truck (4643) delivered it
        day 2 09:00  truck got the receipt and dropped it

    Message 2, town to camp: Pay slip 2
      Delivered in 17h 0m by town > truck > camp
        day 1 16:00  written on town
      * day 1 17:00  town (414) copied it to truck (2765)
      * day 2 09:00  truck (4643) delivered it
        day 2 09:00  truck got the receipt and dropped it

    Message 3, town to camp: Pay slip 3
      Not delivered, and still held by town
        day 1 16:00  written on town

    Message 4, town to pack: Your boots came
      Delivered in 16h 0m by town > truck > pack
        day 1 16:00  written on town
      * day 1 17:00  town (410) copied it to truck (2737)
      * day 2 08:00  truck (4643) delivered it
        day 2 08:00  truck got the receipt and dropped it

    Delivered 3 of 4 messages, with a median wait of 17h 0m. 3 handoffs to carriers, 0 evictions.
    """)
}

test "a full radio evicts only for a destination that's below its share" with scenarios {
  input = """
    radio town
    radio truck room 4 share 2
    radio camp
    radio pack
    radio mill
    1 07:00 meet truck pack 5m
    1 08:00 meet truck mill 5m
    1 09:00 meet truck camp 5m
    1 10:00 send town pack
    1 10:00 send town pack
    1 10:00 send town camp
    1 10:00 send town camp
    1 10:00 send town camp
    1 10:00 send town mill
    1 11:00 meet town truck 5m
    """

  expect_output("play -", input, """
    Message 1, town to pack
      Not delivered, and still held by town
        day 1 10:00  written on town
        day 1 11:00  town (432) copied it to truck (2880)
        day 1 11:00  truck (2880) evicted it for message 6 (2910)

    Message 2, town to pack
      Not delivered, and still held by town, truck
        day 1 10:00  written on town
        day 1 11:00  town (432) copied it to truck (2880)

    Message 3, town to camp
      Not delivered, and still held by town, truck
        day 1 10:00  written on town
        day 1 11:00  town (441) copied it to truck (2940)

    Message 4, town to camp
      Not delivered, and still held by town, truck
        day 1 10:00  written on town
        day 1 11:00  town (441) copied it to truck (2940)

    Message 5, town to camp
      Not delivered, and still held by town
        day 1 10:00  written on town

    Message 6, town to mill
      Not delivered, and still held by town, truck
        day 1 10:00  written on town
        day 1 11:00  town (436) copied it to truck (2910)

    Delivered 0 of 6 messages. 5 handoffs to carriers, 1 eviction.
    """)
}

test "a share doesn't limit a radio's own messages, or mail for it" with scenarios {
  input = """
    radio town
    radio truck share 1
    radio camp
    1 09:00 meet truck camp 5m
    1 10:00 send truck camp
    1 10:00 send truck camp
    1 10:00 send town truck
    1 10:00 send town truck
    1 10:00 send town camp
    1 10:00 send town camp
    1 11:00 meet town truck 5m
    """

  expect_output("play -", input, """
    Message 1, truck to camp
      Not delivered, and still held by truck
        day 1 10:00  written on truck

    Message 2, truck to camp
      Not delivered, and still held by truck
        day 1 10:00  written on truck

    Message 3, town to truck
      Delivered in 1h 0m by town > truck
        day 1 10:00  written on town
      * day 1 11:00  town (3000) delivered it
        day 1 11:00  town got the receipt and dropped it

    Message 4, town to truck
      Delivered in 1h 0m by town > truck
        day 1 10:00  written on town
      * day 1 11:00  town (3000) delivered it
        day 1 11:00  town got the receipt and dropped it

    Message 5, town to camp
      Not delivered, and still held by town, truck
        day 1 10:00  written on town
        day 1 11:00  town (441) copied it to truck (2940)

    Message 6, town to camp
      Not delivered, and still held by town
        day 1 10:00  written on town

    Delivered 2 of 6 messages, with a median wait of 1h 0m. 1 handoff to carriers, 0 evictions.
    """)
}

test "a share may be larger than the room" with scenarios {
  input = """
    radio town
    radio truck room 2 share 9
    radio camp
    1 09:00 meet truck camp 5m
    1 10:00 send town camp
    1 10:00 send town camp
    1 10:00 send town camp
    1 11:00 meet town truck 5m
    """

  expect_output("play -", input, """
    Message 1, town to camp
      Not delivered, and still held by town, truck
        day 1 10:00  written on town
        day 1 11:00  town (441) copied it to truck (2940)

    Message 2, town to camp
      Not delivered, and still held by town, truck
        day 1 10:00  written on town
        day 1 11:00  town (441) copied it to truck (2940)

    Message 3, town to camp
      Not delivered, and still held by town
        day 1 10:00  written on town

    Delivered 0 of 3 messages. 2 handoffs to carriers, 0 evictions.
    """)
}

test "a place that a delivery frees is taken in that minute" with scenarios {
  input = """
    radio town
    radio mast room 5 share 1
    radio camp
    1 06:00 meet mast camp 2h
    1 06:30 send town camp
    1 06:30 send town camp
    1 06:30 send town camp
    1 07:00 meet town mast 10m
    """

  expect_output("play -", input, """
    Message 1, town to camp
      Delivered in 31m by town > mast > camp
        day 1 06:30  written on town
      * day 1 07:00  town (450) copied it to mast (10000)
      * day 1 07:01  mast (3000) delivered it
        day 1 07:01  mast got the receipt and dropped it
        day 1 07:02  town got the receipt and dropped it

    Message 2, town to camp
      Delivered in 32m by town > mast > camp
        day 1 06:30  written on town
      * day 1 07:01  town (450) copied it to mast (10000)
      * day 1 07:02  mast (3000) delivered it
        day 1 07:02  mast got the receipt and dropped it
        day 1 07:03  town got the receipt and dropped it

    Message 3, town to camp
      Delivered in 33m by town > mast > camp
        day 1 06:30  written on town
      * day 1 07:02  town (450) copied it to mast (10000)
      * day 1 07:03  mast (3000) delivered it
        day 1 07:03  mast got the receipt and dropped it
        day 1 07:04  town got the receipt and dropped it

    Delivered 3 of 3 messages, with a median wait of 32m. 3 handoffs to carriers, 0 evictions.
    """)
}

test "a place that a deadline frees is taken in that minute" with scenarios {
  input = """
    radio town
    radio truck room 5 share 1
    radio camp
    1 09:00 meet truck camp 5m
    1 10:00 meet town truck 2h
    1 10:20 send town camp Old tally
    1 10:50 send town camp New tally
    """

  expect_output("play - --expire 1h", input, """
    Message 1, town to camp, due before day 1 11:20: Old tally
      Missed its deadline
        day 1 10:20  written on town
        day 1 10:20  town (445) copied it to truck (2970)
        day 1 11:20  town dropped it at its deadline
        day 1 11:20  truck dropped it at its deadline

    Message 2, town to camp, due before day 1 11:50: New tally
      Missed its deadline
        day 1 10:50  written on town
        day 1 11:20  town (441) copied it to truck (2940)
        day 1 11:50  town dropped it at its deadline
        day 1 11:50  truck dropped it at its deadline

    Delivered 0 of 2 messages. 2 handoffs to carriers, 0 evictions.
    Urgent: delivered 0 of 0. 0 missed.
    Ordinary: delivered 0 of 2. 2 missed.
    """)
}

test "a share that ordinary mail has filled doesn't shut out an urgent message" with scenarios {
  input = """
    radio town
    radio truck room 3 share 1
    radio camp
    1 09:00 meet truck camp 5m
    1 10:00 send town camp Pay slip 1
    1 10:00 send town camp Pay slip 2
    1 10:00 urgent town camp 1d Bear on the east block
    1 11:00 meet town truck 5m
    """

  expect_output("play -", input, """
    Message 1, town to camp: Pay slip 1
      Not delivered, and still held by town, truck
        day 1 10:00  written on town
        day 1 11:00  town (441) copied it to truck (2940)

    Message 2, town to camp: Pay slip 2
      Not delivered, and still held by town
        day 1 10:00  written on town

    Message 3, town to camp, urgent, due before day 2 10:00: Bear on the east block
      Not delivered, and still held by town, truck
        day 1 10:00  written on town
        day 1 11:00  town (441) copied it to truck (2940)

    Delivered 0 of 3 messages. 2 handoffs to carriers, 0 evictions.
    Urgent: delivered 0 of 1. 0 missed.
    Ordinary: delivered 0 of 2. 0 missed.
    """)
}

test "an urgent copy that's waiting at a share is made when any radio gives an ordinary one"
    with scenarios {
  giver = each("depot", "town")
  input = """
    radio depot
    radio town
    radio truck share 1
    radio camp
    radio pack
    1 05:00 meet truck camp 5m
    1 06:00 meet truck pack 50m
    1 06:00 meet truck depot 50m
    1 06:00 meet truck town 50m
    1 06:10 urgent town camp 2h Fire
    1 06:10 urgent town camp 2h Bear
    1 06:30 send {giver} pack Boots
    1 08:00 meet truck camp 20m
    """

  expect_output("play -", input, """
    Message 1, town to camp, urgent, due before day 1 08:10: Fire
      Delivered in 1h 50m by town > truck > camp
        day 1 06:10  written on town
      * day 1 06:10  town (445) copied it to truck (2970)
      * day 1 08:00  truck (5037) delivered it
        day 1 08:00  truck got the receipt and dropped it
        day 1 08:10  town dropped it at its deadline

    Message 2, town to camp, urgent, due before day 1 08:10: Bear
      Delivered in 1h 50m by town > truck > camp
        day 1 06:10  written on town
      * day 1 06:30  town (445) copied it to truck (2970)
      * day 1 08:00  truck (5037) delivered it
        day 1 08:00  truck got the receipt and dropped it
        day 1 08:10  town dropped it at its deadline

    Message 3, {giver} to pack: Boots
      Delivered in 1m by {giver} > truck > pack
        day 1 06:30  written on {giver}
      * day 1 06:30  {giver} (450) copied it to truck (10000)
      * day 1 06:31  truck (3000) delivered it
        day 1 06:31  truck got the receipt and dropped it
        day 1 06:32  {giver} got the receipt and dropped it

    Delivered 3 of 3 messages, with a median wait of 1h 50m. 3 handoffs to carriers, 0 evictions.
    Urgent: delivered 2 of 2, with a median wait of 1h 50m. 0 missed.
    Ordinary: delivered 1 of 1, with a median wait of 1m. 0 missed.
    """)
}

test "urgent copies get their second try in order, and under the usual rules" with scenarios {
  input = """
    radio town
    radio truck room 2 share 1
    radio camp
    radio pack
    1 08:00 meet truck camp 5m
    1 08:00 meet truck pack 5m
    1 09:00 meet town truck 50m
    1 09:00 urgent town camp 1d Fire
    1 09:00 urgent town camp 1d Bear
    1 09:00 urgent town camp 1d Flood
    1 09:30 send town pack Boots
    1 12:00 meet truck camp 5m
    """

  expect_output("play -", input, """
    Message 1, town to camp, urgent, due before day 2 09:00: Fire
      Delivered in 3h 0m by town > truck > camp
        day 1 09:00  written on town
      * day 1 09:00  town (445) copied it to truck (2970)
      * day 1 12:00  truck (5016) delivered it
        day 1 12:00  truck got the receipt and dropped it

    Message 2, town to camp, urgent, due before day 2 09:00: Bear
      Delivered in 3h 0m by town > truck > camp
        day 1 09:00  written on town
      * day 1 09:30  town (445) copied it to truck (2970)
      * day 1 12:00  truck (5016) delivered it
        day 1 12:00  truck got the receipt and dropped it

    Message 3, town to camp, urgent, due before day 2 09:00: Flood
      Not delivered, and still held by town
        day 1 09:00  written on town

    Message 4, town to pack: Boots
      Not delivered, and still held by town
        day 1 09:30  written on town
        day 1 09:30  town (445) copied it to truck (2970)
        day 1 09:30  truck (2970) evicted it for urgent message 2 (2970)

    Delivered 2 of 4 messages, with a median wait of 3h 0m. 3 handoffs to carriers, 1 eviction.
    Urgent: delivered 2 of 3, with a median wait of 3h 0m. 0 missed.
    Ordinary: delivered 0 of 1. 0 missed.
    """)
}
