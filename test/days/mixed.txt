# A full day of general practice.
hours 08:30-17:30
lunch 13:00-14:00
grid 5
waiting-cost 1
idle-cost 3
overtime-cost 5
visit exam
  count 10
  no-show 12%
  lengths 10:20 15:45 20:25 25:7 35:3
visit child exam
  count 3
  no-show 15%
  lengths 10:30 15:20 20:5
visit filling
  count 4
  no-show 6%
  lengths 20:8 30:25 40:14 50:5 60:2
visit crown prep
  count 1
  no-show 3%
  lengths 50:4 60:9 75:5 90:2
visit extraction
  count 1
  no-show 5%
  lengths 20:6 30:8 45:4 75:2
visit emergency
  count 2
  no-show 30%
  lengths 10:4 20:8 30:4 45:1
pin 11:00 emergency
pin 15:30 emergency

# The cheapest template known.
slot 08:30 child exam
slot 08:40 exam
slot 08:55 exam
slot 09:10 exam
slot 09:25 exam
slot 09:40 exam
slot 09:55 exam
slot 10:10 filling
slot 10:45 exam
slot 11:15 crown prep
slot 12:20 filling
slot 14:00 child exam
slot 14:10 child exam
slot 14:20 exam
slot 14:35 exam
slot 14:50 exam
slot 15:05 filling
slot 15:50 filling
slot 16:20 extraction
