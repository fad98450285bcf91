# 28 slots, with many no-shows.
hours 08:00-17:00
lunch 12:00-12:45
grid 5
waiting-cost 1
idle-cost 2
overtime-cost 3
visit exam
  count 14
  no-show 18%
  lengths 10:30 15:25 20:8 30:2
visit sealant
  count 7
  no-show 10%
  lengths 15:12 20:15 25:5
visit first visit
  count 4
  no-show 25%
  lengths 15:3 20:8 30:6 45:2
visit filling
  count 3
  no-show 8%
  lengths 25:6 30:10 40:6 55:2
pin 09:00 first visit
pin 15:45 filling

# The cheapest template known.
slot 08:00 sealant
slot 08:15 sealant
slot 08:35 exam
slot 08:45 exam
slot 09:20 exam
slot 09:35 exam
slot 09:50 exam
slot 10:00 exam
slot 10:15 filling
slot 10:45 filling
slot 11:15 first visit
slot 11:35 first visit
slot 12:45 sealant
slot 13:00 sealant
slot 13:20 sealant
slot 13:40 exam
slot 13:50 sealant
slot 14:10 sealant
slot 14:30 exam
slot 14:40 exam
slot 14:55 exam
slot 15:05 exam
slot 15:20 exam
slot 15:30 exam
slot 16:15 exam
slot 16:25 first visit
