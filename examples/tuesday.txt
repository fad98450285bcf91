# One chair on a Tuesday.
hours 08:00-17:00
lunch 12:00-13:00
grid 10

# What a minute of each costs. Only the ratios matter.
waiting-cost 1
idle-cost 1
overtime-cost 4

# In a histogram, 20:14 means that 14 visits took 20 minutes.
visit checkup
  count 6
  no-show 10%
  lengths 15:6 20:14 25:11 30:5 40:2

visit filling
  count 4
  no-show 5%
  lengths 30:5 35:9 40:12 50:7 60:3 75:1

visit root canal
  count 1
  no-show 2%
  lengths 60:3 75:6 90:5 120:2

visit emergency
  count 1
  no-show 40%
  lengths 15:4 30:5 45:2

pin 11:00 emergency

# The template that we use now.
slot 08:00 filling
slot 08:40 filling
slot 09:20 checkup
slot 09:50 checkup
slot 10:20 filling
slot 11:30 checkup
slot 13:00 checkup
slot 13:30 checkup
slot 14:00 checkup
slot 14:30 root canal
slot 16:10 filling
