hours 08:00-16:00
grid 15
waiting-cost 0
idle-cost 2
overtime-cost 4
visit emergency
  count 3
  no-show 40%
  lengths 15:4 30:5 45:2
visit cleaning
  count 3
  no-show 8%
  lengths 40:3 45:9 50:3
visit exam
  count 3
  no-show 12%
  lengths 10:20 15:45 20:25 25:7 35:3
visit filling
  count 3
  no-show 5%
  lengths 30:5 35:9 40:12 50:7 60:3 75:1
late-limit 25%
wait-limit 10
