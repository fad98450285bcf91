# Long and uncertain visits beside very short ones.
hours 08:00-16:00
lunch 12:30-13:10
grid 5
waiting-cost 1
idle-cost 2
visit implant
  count 2
  no-show 2%
  lengths 60:2 70:6 80:5 100:2 130:1
visit extraction
  count 4
  no-show 5%
  lengths 20:6 30:9 45:4 70:1
visit consultation
  count 4
  no-show 20%
  lengths 15:5 20:9 25:4 35:1
visit stitches out
  count 4
  no-show 10%
  lengths 5:6 10:9 15:2
pin 10:30 consultation

# The cheapest template known.
slot 08:00 stitches out
slot 08:05 stitches out
slot 08:15 stitches out
slot 08:25 stitches out
slot 08:35 extraction
slot 09:05 consultation
slot 09:25 extraction
slot 09:55 extraction
slot 10:50 consultation
slot 11:10 implant
slot 13:10 consultation
slot 13:25 extraction
slot 13:55 implant
