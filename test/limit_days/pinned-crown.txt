hours 08:00-16:00
grid 5
waiting-cost 1
idle-cost 1
overtime-cost 4
visit exam
  count 3
  no-show 12%
  lengths 10:20 15:45 20:25 25:7 35:3
visit crown
  count 4
  no-show 3%
  lengths 50:4 60:9 75:5 90:2
visit cleaning
  count 2
  no-show 8%
  lengths 40:3 45:9 50:3
visit checkup
  count 2
  no-show 10%
  lengths 15:6 20:14 25:11 30:5 40:2
pin 12:00 crown
late-limit 48%
wait-limit 10
