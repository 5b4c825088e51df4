// Whole reports of seasons whose contacts lose packets.
import server/scenarios
import ./tool { expect_output }

test "a contact that loses everything is no link, but the season lasts until it ends"
    with scenarios {
  input = """
    radio truck
    radio camp
    radio pack
    1 09:00 meet truck camp 5m
    1 09:05 meet truck camp 4d loss 100%
    2 09:00 meet truck camp 5m
    2 10:00 meet pack camp 5m
    2 10:30 meet pack camp 5m
    2 11:00 send pack camp The truck is not in range
    2 11:30 meet pack truck 5m
    3 09:00 meet truck camp 5m
    """

  expect_output("play - --scores", input, """
    Message 1, pack to camp: The truck is not in range
      Not delivered, and still held by pack
        day 2 11:00  written on pack

    Delivered 0 of 1 message. 0 handoffs to carriers, 0 evictions.

    Each row's score (and meetings) for each column, at day 5 09:05:
              truck      camp      pack
    truck         -  3402 (3)  1461 (1)
    camp   3402 (3)         -  2475 (2)
    pack   1860 (1)  2475 (2)         -
    """)
}

test "a seed loses the very packets that it always has" with scenarios {
  input = """
    radio town
    radio truck
    radio camp
    1 05:00 meet truck camp 5m
    1 06:00 send town camp Seedlings arrive on Friday
    1 06:00 send town camp The checker is coming
    1 07:00 meet town truck 30m loss 50%
    1 12:00 meet truck camp 30m loss 50%
    """

  expect_output("play - --scores", input, """
    Message 1, town to camp: Seedlings arrive on Friday
      Delivered in 6h 4m by town > truck > camp
        day 1 06:00  written on town
      * day 1 07:00  town (0) copied it to truck (2940)
      * day 1 12:04  truck (4955) delivered it
        day 1 12:08  truck got the receipt and dropped it

    Message 2, town to camp: The checker is coming
      Delivered in 6h 9m by town > truck > camp
        day 1 06:00  written on town
      * day 1 07:00  town (0) copied it to truck (2940)
      * day 1 12:09  truck (4955) delivered it
        day 1 12:10  truck got the receipt and dropped it

    Delivered 2 of 2 messages, with a median wait of 6h 4m. 2 handoffs to carriers, 0 evictions.

    Each row's score (and meetings) for each column, at day 1 12:30:
               town     truck      camp
    town          -  2851 (1)   416 (0)
    truck  2851 (1)         -  4955 (2)
    camp    706 (0)  4955 (2)         -
    """)

  expect_output("play - --seed 7", input, """
    Message 1, town to camp: Seedlings arrive on Friday
      Delivered in 6h 3m by town > truck > camp
        day 1 06:00  written on town
      * day 1 07:01  town (441) copied it to truck (2940)
      * day 1 12:03  truck (4955) delivered it
        day 1 12:03  truck got the receipt and dropped it

    Message 2, town to camp: The checker is coming
      Delivered in 6h 0m by town > truck > camp
        day 1 06:00  written on town
      * day 1 07:01  town (441) copied it to truck (2940)
      * day 1 12:00  truck (4955) delivered it
        day 1 12:00  truck got the receipt and dropped it

    Delivered 2 of 2 messages, with a median wait of 6h 0m. 2 handoffs to carriers, 0 evictions.
    """)
}

test "flickers are one meeting, and contacts that overlap are as good as the best" with scenarios {
  input = """
    radio town
    radio truck
    radio camp
    1 06:00 meet town truck 5m
    1 06:15 meet town truck 5m
    1 06:31 meet town truck 5m
    1 08:00 send truck camp Over the better contact
    1 09:00 meet truck camp 1m loss 99%
    1 09:00 meet camp truck 1m
    """

  expect_output("play - --scores", input, """
    Message 1, truck to camp: Over the better contact
      Delivered in 1h 0m by truck > camp
        day 1 08:00  written on truck
      * day 1 09:00  truck (3000) delivered it
        day 1 09:00  truck got the receipt and dropped it

    Delivered 1 of 1 message, with a median wait of 1h 0m. 0 handoffs to carriers, 0 evictions.

    Each row's score (and meetings) for each column, at day 1 09:01:
               town     truck      camp
    town          -  4948 (2)     0 (0)
    truck  4948 (2)         -  3000 (1)
    camp    742 (0)  3000 (1)         -
    """)
}
