radio town
radio truck
radio camp

1 09:00 meet truck camp 30m
1 16:00 send town camp Seedlings arrive on Friday
1 17:00 meet town truck 20m
2 09:00 meet truck camp 30m
