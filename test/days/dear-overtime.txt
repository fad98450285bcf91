# The day in mixed.txt, with overtime at twenty times its cost there.
hours 08:30-17:30
lunch 13:00-14:00
grid 5
waiting-cost 1
idle-cost 3
overtime-cost 100
visit exam
  count 10
  no-show 12%
  lengths 10:20 15:45 20:25 25:7 35:3
visit child exam
  count 3
  no-show 15%
  lengths 10:30 15:20 20:5
visit filling
  count 4
  no-show 6%
  lengths 20:8 30:25 40:14 50:5 60:2
visit crown prep
  count 1
  no-show 3%
  lengths 50:4 60:9 75:5 90:2
visit extraction
  count 1
  no-show 5%
  lengths 20:6 30:8 45:4 75:2
visit emergency
  count 2
  no-show 30%
  lengths 10:4 20:8 30:4 45:1
pin 11:00 emergency
pin 15:30 emergency

# The cheapest template known.
slot 08:30 extraction
slot 08:50 filling
slot 09:20 filling
slot 09:50 filling
slot 10:20 filling
slot 11:20 exam
slot 11:40 exam
slot 11:55 exam
slot 12:15 exam
slot 12:40 child exam
slot 14:00 exam
slot 14:05 child exam
slot 14:15 child exam
slot 14:25 exam
slot 14:40 exam
slot 14:55 exam
slot 15:10 exam
slot 15:25 exam
slot 15:55 crown prep
