// Whole reports that show the order of offers.
import server/scenarios
import ./tool { expect_output }

test "with --expire, the newest ordinary message is offered first" with scenarios {
  input = """
    radio town
    radio truck room 8 share 1
    radio camp
    1 00:00 meet truck camp 5m
    1 01:00 send town camp Early forecast
    1 05:00 send town camp Later forecast
    1 06:00 meet town truck 20m
    1 12:00 meet truck camp 20m
    """

  expect_output("play - --expire 10h", input, """
    Message 1, town to camp, due before day 1 11:00: Early forecast
      Missed its deadline
        day 1 01:00  written on town
        day 1 11:00  town dropped it at its deadline

    Message 2, town to camp, due before day 1 15:00: Later forecast
      Delivered in 7h 0m by town > truck > camp
        day 1 05:00  written on town
      * day 1 06:00  town (423) copied it to truck (2822)
      * day 1 12:00  truck (4857) delivered it
        day 1 12:00  truck got the receipt and dropped it

    Delivered 1 of 2 messages, with a median wait of 7h 0m. 1 handoff to carriers, 0 evictions.
    Urgent: delivered 0 of 0. 0 missed.
    Ordinary: delivered 1 of 2, with a median wait of 7h 0m. 1 missed.
    """)

  // Without it, the oldest still is.
  expect_output("play -", input, """
    Message 1, town to camp: Early forecast
      Delivered in 11h 0m by town > truck > camp
        day 1 01:00  written on town
      * day 1 06:00  town (423) copied it to truck (2822)
      * day 1 12:00  truck (4857) delivered it
        day 1 12:00  truck got the receipt and dropped it

    Message 2, town to camp: Later forecast
      Not delivered, and still held by town
        day 1 05:00  written on town

    Delivered 1 of 2 messages, with a median wait of 11h 0m. 1 handoff to carriers, 0 evictions.
    """)
}

test "with --expire, own and carried messages are offered together, by number" with scenarios {
  input = """
    radio town
    radio pack
    radio truck room 3
    radio camp
    1 01:00 meet pack camp 5m
    1 02:00 meet truck camp 5m
    1 03:00 send pack camp First
    1 04:00 send town camp Second
    1 05:00 send pack camp Third
    1 05:30 send town camp Fourth
    1 06:00 urgent town camp 1d Fire
    1 07:00 meet town pack 5m
    1 08:00 meet pack truck 5m
    1 09:00 meet truck camp 5m
    """

  expect_output("play - --expire 1d", input, """
    Message 1, pack to camp, due before day 2 03:00: First
      Not delivered, and still held by pack
        day 1 03:00  written on pack

    Message 2, town to camp, due before day 2 04:00: Second
      Not delivered, and still held by town, pack
        day 1 04:00  written on town
        day 1 07:00  town (423) copied it to pack (2822)

    Message 3, pack to camp, due before day 2 05:00: Third
      Delivered in 4h 0m by pack > truck > camp
        day 1 05:00  written on pack
      * day 1 08:00  pack (2793) copied it to truck (2822)
      * day 1 09:00  truck (4955) delivered it
        day 1 09:00  truck got the receipt and dropped it

    Message 4, town to camp, due before day 2 05:30: Fourth
      Delivered in 3h 30m by town > pack > truck > camp
        day 1 05:30  written on town
      * day 1 07:00  town (423) copied it to pack (2822)
      * day 1 08:00  pack (2793) copied it to truck (2822)
      * day 1 09:00  truck (4955) delivered it
        day 1 09:00  truck got the receipt and dropped it

    Message 5, town to camp, urgent, due before day 2 06:00: Fire
      Delivered in 3h 0m by town > pack > truck > camp
        day 1 06:00  written on town
      * day 1 07:00  town (423) copied it to pack (2822)
      * day 1 08:00  pack (2793) copied it to truck (2822)
      * day 1 09:00  truck (4955) delivered it
        day 1 09:00  truck got the receipt and dropped it

    Delivered 3 of 5 messages, with a median wait of 3h 30m. 6 handoffs to carriers, 0 evictions.
    Urgent: delivered 1 of 1, with a median wait of 3h 0m. 0 missed.
    Ordinary: delivered 2 of 4, with a median wait of 3h 30m. 0 missed.
    """)
}

test "with --expire, urgent messages are offered first, and the oldest of them first"
    with scenarios {
  input = """
    radio town
    radio truck room 2
    radio camp
    1 01:00 meet truck camp 5m
    1 02:00 urgent town camp 1d Fire
    1 03:00 urgent town camp 1d Bear
    1 04:00 urgent town camp 1d Flood
    1 05:00 send town camp Menu
    1 06:00 meet town truck 5m
    1 09:00 meet truck camp 5m
    """

  expect_output("play - --expire 1d", input, """
    Message 1, town to camp, urgent, due before day 2 02:00: Fire
      Delivered in 7h 0m by town > truck > camp
        day 1 02:00  written on town
      * day 1 06:00  town (427) copied it to truck (2851)
      * day 1 09:00  truck (4935) delivered it
        day 1 09:00  truck got the receipt and dropped it

    Message 2, town to camp, urgent, due before day 2 03:00: Bear
      Delivered in 6h 0m by town > truck > camp
        day 1 03:00  written on town
      * day 1 06:00  town (427) copied it to truck (2851)
      * day 1 09:00  truck (4935) delivered it
        day 1 09:00  truck got the receipt and dropped it

    Message 3, town to camp, urgent, due before day 2 04:00: Flood
      Not delivered, and still held by town
        day 1 04:00  written on town

    Message 4, town to camp, due before day 2 05:00: Menu
      Not delivered, and still held by town
        day 1 05:00  written on town

    Delivered 2 of 4 messages, with a median wait of 6h 0m. 2 handoffs to carriers, 0 evictions.
    Urgent: delivered 2 of 3, with a median wait of 6h 0m. 0 missed.
    Ordinary: delivered 0 of 1. 0 missed.
    """)
}
