hours 08:00-17:00
grid 10
waiting-cost 0
idle-cost 1
overtime-cost 2
visit crown
  count 6
  no-show 3%
  lengths 50:4 60:9 75:5 90:2
visit exam
  count 5
  no-show 12%
  lengths 10:20 15:45 20:25 25:7 35:3
pin 09:00 exam
wait-limit 15
