Message 1, town to pack: Your boots have come
  Not delivered, and still held by town, truck
    day 1 15:00  written on town
    day 1 17:00  town (402) copied it to truck (2681)
    day 1 17:00  truck (2681) evicted it for message 2 (2765)
    day 2 17:00  town (486) copied it to truck (2097)

Message 2, town to camp: Seedlings arrive on Friday
  Delivered in 17h 0m by town > truck > camp
    day 1 16:00  written on town
  * day 1 17:00  town (414) copied it to truck (2765)
  * day 2 09:00  truck (4643) delivered it
    day 2 09:00  truck got the receipt and dropped it
    day 2 17:00  town got the receipt and dropped it

Delivered 1 of 2 messages, with a median wait of 17h 0m. 3 handoffs to carriers, 1 eviction.

Each row's score (and meetings) for each column, at day 2 17:20:
           town     truck      camp      pack
town          -  4643 (2)   993 (0)   486 (0)
truck  4643 (2)         -  4280 (2)  2097 (1)
camp    543 (0)  4280 (2)         -   483 (0)
pack      0 (0)  2097 (1)     0 (0)         -
