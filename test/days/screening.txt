# 52 slots, so the search makes its fewest restarts.
hours 08:00-18:00
lunch 12:30-13:15
grid 5
waiting-cost 1
idle-cost 3
visit screening
  count 32
  no-show 15%
  lengths 5:20 10:25 15:4
visit varnish
  count 14
  no-show 10%
  lengths 5:8 10:20 15:6 20:1
visit exam
  count 6
  no-show 10%
  lengths 15:10 20:12 25:5 35:2
pin 14:00 exam

# The cheapest template known.
slot 08:00 screening
slot 08:05 screening
slot 08:15 screening
slot 08:20 screening
slot 08:30 screening
slot 08:40 screening
slot 08:45 screening
slot 08:55 screening
slot 09:05 varnish
slot 09:15 screening
slot 09:25 screening
slot 09:30 screening
slot 09:40 screening
slot 09:50 varnish
slot 10:00 screening
slot 10:10 screening
slot 10:15 screening
slot 10:25 screening
slot 10:35 varnish
slot 10:45 screening
slot 10:55 screening
slot 11:00 screening
slot 11:10 screening
slot 11:20 varnish
slot 11:30 varnish
slot 11:40 screening
slot 11:50 varnish
slot 12:00 varnish
slot 12:10 screening
slot 12:20 screening
slot 13:15 screening
slot 13:20 screening
slot 13:30 screening
slot 13:35 screening
slot 13:45 screening
slot 13:50 screening
slot 14:20 screening
slot 14:30 varnish
slot 14:40 screening
slot 14:50 varnish
slot 15:00 varnish
slot 15:10 screening
slot 15:20 varnish
slot 15:30 varnish
slot 15:40 varnish
slot 15:50 varnish
slot 16:00 exam
slot 16:20 exam
slot 16:40 exam
slot 17:00 exam
slot 17:15 exam
