// Whole reports of seasons whose contacts lose packets.
import server/scenarios
import ./tool { expect_output }

test "a contact that loses everything is no link, but the season lasts until it ends"
    with scenarios {
  input = """
    radio truck
    radio camp
    radio pack
    1 09:00 meet truck camp 5m
    1 09:05 meet truck camp 4d loss 100%
    2 09:00 meet truck camp 5m
    2 10:00 meet pack camp 5m
    2 10:30 meet pack camp 5m
    2 11:00 send pack camp The truck is not in range
    2 11:30 meet pack truck 5m
    3 09:00 meet truck camp 5m
    """

  expect_output("play - --scores", input, """
    Message 1, pack to camp: The truck is not in range
      Not delivered, and still held by pack
        day 2 11:00  written on pack

    Delivered 0 of 1 message. 0 handoffs to carriers, 0 evictions.

    Each row's score (and meetings) for each column, at day 5 09:05:
              truck      camp      pack
    truck         -  3402 (3)  1461 (1)
    camp   3402 (3)         -  2475 (2)
    pack   1860 (1)  2475 (2)         -
    """)
}
