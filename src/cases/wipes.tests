// Whole reports that show what a wipe erases, and what it leaves.
import server/scenarios
import ./tool { expect_output }

test "a wipe can lose a message, or let its destination take it again" with scenarios {
  input = """
    radio town
    radio truck
    radio camp
    1 06:00 meet truck camp 5m
    1 06:10 send town camp
    1 06:20 meet town truck 5m
    1 06:30 meet truck camp 5m
    1 06:40 send camp town
    1 06:45 wipe camp
    1 06:50 meet town camp 5m
    """

  expect_output("play -", input, """
    Message 1, town to camp
      Delivered in 20m by town > truck > camp
        day 1 06:10  written on town
      * day 1 06:20  town (450) copied it to truck (3000)
      * day 1 06:30  truck (5100) delivered it
        day 1 06:30  truck got the receipt and dropped it
        day 1 06:50  town (3315) delivered it
        day 1 06:50  town got the receipt and dropped it

    Message 2, camp to town
      Not delivered, and no copy is left
        day 1 06:40  written on camp
        day 1 06:45  camp was wiped and lost it

    Delivered 1 of 2 messages, with a median wait of 20m. 1 handoff to carriers, 0 evictions.
    """)
}

test "a wipe leaves the share as it was declared" with scenarios {
  input = """
    radio town
    radio truck room 5 share 1
    radio camp
    1 08:00 wipe truck
    1 09:00 meet truck camp 5m
    1 10:00 send town camp
    1 10:00 send town camp
    1 11:00 meet town truck 5m
    """

  expect_output("play -", input, """
    Message 1, town to camp
      Not delivered, and still held by town, truck
        day 1 10:00  written on town
        day 1 11:00  town (441) copied it to truck (2940)

    Message 2, town to camp
      Not delivered, and still held by town
        day 1 10:00  written on town

    Delivered 0 of 2 messages. 1 handoff to carriers, 0 evictions.
    """)
}

test "a message that comes back to its wiped writer is cargo, and counts toward the share"
    with scenarios {
  input = """
    radio town share 1
    radio truck
    radio camp
    radio pack
    1 05:00 meet truck camp 5m
    1 06:00 send town camp Written before the wipe
    1 06:10 meet town truck 1m
    1 06:20 send town pack Lost in the wipe
    1 06:30 wipe town
    1 07:00 meet town camp 1m
    1 07:20 meet town camp 1m
    1 07:30 meet town truck 20m
    1 07:40 send truck camp No place is left
    1 08:00 meet town camp 1m
    1 08:10 wipe camp
    1 08:20 meet truck camp 1m
    """

  expect_output("play -", input, """
    Message 1, town to camp: Written before the wipe
      Delivered in 2h 0m by town > truck > town > camp
        day 1 06:00  written on town
      * day 1 06:10  town (445) copied it to truck (2970)
        day 1 06:30  town was wiped and lost it
      * day 1 07:30  truck (2940) copied it to town (5100)
      * day 1 08:00  town (6534) delivered it
        day 1 08:00  town got the receipt and dropped it
        day 1 08:20  truck (5037) delivered it
        day 1 08:20  truck got the receipt and dropped it

    Message 2, town to pack: Lost in the wipe
      Not delivered, and no copy is left
        day 1 06:20  written on town
        day 1 06:30  town was wiped and lost it

    Message 3, truck to camp: No place is left
      Delivered in 40m by truck > camp
        day 1 07:40  written on truck
      * day 1 08:20  truck (5037) delivered it
        day 1 08:20  truck got the receipt and dropped it

    Delivered 2 of 3 messages, with a median wait of 40m. 2 handoffs to carriers, 0 evictions.
    """)
}
