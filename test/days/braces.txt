# 39 slots, most of them short.
hours 07:30-18:00
lunch 12:30-13:30
grid 5
waiting-cost 1
idle-cost 4
visit adjustment
  count 22
  no-show 10%
  lengths 5:5 10:30 15:15 20:4
visit retainer check
  count 10
  no-show 25%
  lengths 5:20 10:12 15:2
visit repair
  count 4
  no-show 15%
  lengths 10:6 15:8 25:5 40:1
visit fitting
  count 3
  no-show 2%
  lengths 45:3 55:8 65:5 85:1
pin 16:30 repair

# The cheapest template known.
slot 07:30 adjustment
slot 07:40 adjustment
slot 07:50 retainer check
slot 07:55 retainer check
slot 08:00 retainer check
slot 08:05 retainer check
slot 08:15 adjustment
slot 08:25 retainer check
slot 08:30 adjustment
slot 08:45 adjustment
slot 08:55 adjustment
slot 09:05 adjustment
slot 09:20 adjustment
slot 09:30 adjustment
slot 09:40 adjustment
slot 09:55 adjustment
slot 10:05 adjustment
slot 10:15 retainer check
slot 10:20 retainer check
slot 10:30 fitting
slot 11:25 fitting
slot 13:30 adjustment
slot 13:40 adjustment
slot 13:50 adjustment
slot 14:00 adjustment
slot 14:10 retainer check
slot 14:15 retainer check
slot 14:25 adjustment
slot 14:35 adjustment
slot 14:45 adjustment
slot 14:55 retainer check
slot 15:05 adjustment
slot 15:15 adjustment
slot 15:25 adjustment
slot 15:35 fitting
slot 16:45 repair
slot 17:00 repair
slot 17:15 repair
