hours 08:00-17:00
lunch 12:00-13:00
grid 10
waiting-cost 1
idle-cost 10
overtime-cost 10
visit a
  count 1
  no-show 10%
  lengths 20:1 15:4 5:8 10:19
visit b
  count 2
  no-show 20%
  lengths 180:2 135:1 65:2 110:8 90:10
visit c
  count 4
  no-show 10%
  lengths 30:1 20:8 10:5 15:6
visit d
  count 3
  no-show 0%
  lengths 90:2 70:4 30:8 55:6 45:8
pin 13:00 a
pin 09:50 c
late-limit 4%
wait-limit 30
