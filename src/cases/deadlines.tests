// Whole reports that show what happens at a deadline.
import server/scenarios
import ./tool { expect_output }

test "a meeting in the minute of the deadline is too late, and even a radio that's off drops it"
    with scenarios {
  input = """
    radio town
    radio truck
    radio pack
    radio camp
    1 06:00 meet truck camp 5m
    1 06:00 meet pack camp 5m
    1 07:00 urgent town camp 2h One minute late
    1 07:00 urgent town camp 121m Just in time
    1 07:10 meet town truck 1m
    1 07:10 meet town pack 1m
    1 08:00 off pack 3h
    1 09:00 meet truck camp 5m
    """

  expect_output("play -", input, """
    Message 1, town to camp, urgent, due before day 1 09:00: One minute late
      Missed its deadline
        day 1 07:00  written on town
        day 1 07:10  town (452) copied it to truck (2970)
        day 1 07:10  town (452) copied it to pack (2970)
        day 1 09:00  town dropped it at its deadline
        day 1 09:00  truck dropped it at its deadline
        day 1 09:00  pack dropped it at its deadline

    Message 2, town to camp, urgent, due before day 1 09:01: Just in time
      Delivered in 2h 0m by town > truck > camp
        day 1 07:00  written on town
      * day 1 07:10  town (452) copied it to truck (2970)
        day 1 07:10  town (452) copied it to pack (2970)
      * day 1 09:00  truck (5037) delivered it
        day 1 09:00  truck got the receipt and dropped it
        day 1 09:01  town dropped it at its deadline
        day 1 09:01  pack dropped it at its deadline

    Delivered 1 of 2 messages, with a median wait of 2h 0m. 4 handoffs to carriers, 0 evictions.
    Urgent: delivered 1 of 2, with a median wait of 2h 0m. 1 missed.
    Ordinary: delivered 0 of 0. 0 missed.
    """)
}

test "a wipe comes before a deadline, and one after the season's end never comes" with scenarios {
  input = """
    radio town
    radio truck
    radio camp
    1 06:00 meet truck camp 5m
    1 07:00 urgent town camp 1h
    1 07:10 meet town truck 1m
    1 08:00 wipe truck
    1 08:30 urgent town camp 90m Due as the season ends
    1 08:30 urgent town camp 91m Due after it
    1 08:30 send town camp 2h urgent
    1 09:30 meet truck camp 30m
    """

  expect_output("play - --scores", input, """
    Message 1, town to camp, urgent, due before day 1 08:00
      Missed its deadline
        day 1 07:00  written on town
        day 1 07:10  town (445) copied it to truck (2970)
        day 1 08:00  truck was wiped and lost it
        day 1 08:00  town dropped it at its deadline

    Message 2, town to camp, urgent, due before day 1 10:00: Due as the season ends
      Missed its deadline
        day 1 08:30  written on town
        day 1 10:00  town dropped it at its deadline

    Message 3, town to camp, urgent, due before day 1 10:01: Due after it
      Not delivered, and still held by town
        day 1 08:30  written on town

    Message 4, town to camp: 2h urgent
      Not delivered, and still held by town
        day 1 08:30  written on town

    Delivered 0 of 4 messages. 1 handoff to carriers, 0 evictions.
    Urgent: delivered 0 of 3. 2 missed.
    Ordinary: delivered 0 of 1. 0 missed.

    Each row's score (and meetings) for each column, at day 1 10:00:
            town     truck      camp
    town       -  2910 (1)   430 (0)
    truck  0 (1)         -  3000 (2)
    camp   0 (0)  5037 (2)         -
    """)
}

test "--expire frees the room that stale mail takes, and urgent mail keeps its own deadline"
    with scenarios {
  input = """
    radio town
    radio truck room 1
    radio old_camp
    radio camp
    1 06:00 meet truck old_camp 5m
    1 07:00 meet truck old_camp 5m
    1 08:00 meet truck camp 5m
    1 09:00 send town old_camp They have moved
    1 09:10 meet town truck 5m
    1 12:00 send town camp Seedlings arrive on Friday
    1 12:00 urgent truck old_camp 1d Keeps its own deadline
    1 12:30 meet town truck 5m
    1 15:30 meet town truck 5m
    1 17:00 meet truck camp 5m
    1 19:00 meet town truck 5m
    """

  expect_output("play - --expire 6h", input, """
    Message 1, town to old_camp, due before day 1 15:00: They have moved
      Missed its deadline
        day 1 09:00  written on town
        day 1 09:10  town (746) copied it to truck (4977)
        day 1 15:00  town dropped it at its deadline
        day 1 15:00  truck dropped it at its deadline

    Message 2, town to camp, due before day 1 18:00: Seedlings arrive on Friday
      Delivered in 5h 0m by town > truck > camp
        day 1 12:00  written on town
      * day 1 15:30  town (896) copied it to truck (2793)
      * day 1 17:00  truck (4915) delivered it
        day 1 17:00  truck got the receipt and dropped it
        day 1 18:00  town dropped it at its deadline

    Message 3, truck to old_camp, urgent, due before day 2 12:00: Keeps its own deadline
      Not delivered, and still held by truck
        day 1 12:00  written on truck

    Delivered 1 of 3 messages, with a median wait of 5h 0m. 2 handoffs to carriers, 0 evictions.
    Urgent: delivered 0 of 1. 0 missed.
    Ordinary: delivered 1 of 2, with a median wait of 5h 0m. 1 missed.
    """)
}

test "--expire adds no totals to a season that has no messages" with scenarios {
  totals = "Delivered 0 of 0 messages. 0 handoffs to carriers, 0 evictions."
  expect_output("play - --expire 1h", each("radio town", "radio town\n"), totals)
}
