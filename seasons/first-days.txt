# A truck runs between town and the camp, and has room for one message.
radio town
radio truck room 1
radio camp
radio pack

1 06:00 meet truck pack 10m
1 09:00 meet truck camp 30m
1 15:00 send town pack Your boots have come
1 16:00 send town camp Seedlings arrive on Friday

# This link flickers, and counts as one meeting.
1 17:00 meet town truck 2m
1 17:05 meet town truck 1m
1 17:12 meet town truck 20m

2 09:00 meet truck camp 30m
2 17:00 meet town truck 20m
