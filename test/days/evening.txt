# No lunch, and more work than time.
hours 14:00-21:30
grid 5
waiting-cost 2
idle-cost 3
overtime-cost 8
visit cleaning
  count 7
  no-show 15%
  lengths 20:3 25:10 30:12 35:5 45:2
visit exam
  count 6
  no-show 10%
  lengths 10:10 15:22 20:9 30:3
visit filling
  count 3
  no-show 5%
  lengths 25:4 35:12 45:7 60:2
visit emergency
  count 1
  no-show 45%
  lengths 15:4 30:5 50:2
pin 19:00 emergency

# The cheapest template known.
slot 14:00 exam
slot 14:15 exam
slot 14:30 exam
slot 14:45 exam
slot 15:00 exam
slot 15:15 cleaning
slot 15:45 cleaning
slot 16:15 exam
slot 16:30 cleaning
slot 17:00 cleaning
slot 17:30 cleaning
slot 17:55 cleaning
slot 18:25 filling
slot 19:25 cleaning
slot 19:55 filling
slot 20:30 filling
