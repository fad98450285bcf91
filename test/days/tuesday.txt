# Twelve slots, with time to spare.
hours 08:00-17:00
lunch 12:00-13:00
grid 10
waiting-cost 1
idle-cost 1
overtime-cost 4
visit checkup
  count 6
  no-show 10%
  lengths 15:6 20:14 25:11 30:5 40:2
visit filling
  count 4
  no-show 5%
  lengths 30:5 35:9 40:12 50:7 60:3 75:1
visit root canal
  count 1
  no-show 2%
  lengths 60:3 75:6 90:5 120:2
visit emergency
  count 1
  no-show 40%
  lengths 15:4 30:5 45:2
pin 11:00 emergency

# The cheapest template known.
slot 08:00 checkup
slot 08:20 checkup
slot 08:50 filling
slot 09:30 filling
slot 10:20 filling
slot 11:30 checkup
slot 13:00 checkup
slot 13:20 checkup
slot 13:40 checkup
slot 14:10 filling
slot 14:50 root canal
