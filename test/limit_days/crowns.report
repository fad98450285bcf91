Start  Visit          Average wait  Half wait at most  9 in 10 at most  Wait limit
08:00  crown                   0.0                  0                0          15
09:00  exam (pinned)           6.5                  0               15          15
09:30  exam                    2.0                  0               10          15
09:40  crown                   7.6                  5               15          15
11:00  crown                   2.9                  0               10          15
12:20  exam                    1.8                  0               10          15
12:30  crown                   7.4                  5               15          15
13:50  crown                   2.8                  0               10          15
15:10  exam                    1.8                  0               10          15
15:20  exam                    7.4                  5               15          15
15:40  crown                   4.8                  0               15          15

                                 This template  Without limits
Chance of finishing after 17:00          17.4%            0.9%
Expected waiting, all patients            42.0          2205.5
Expected idle chair time                  77.9             0.3
Expected overtime in lunch                 0.0             0.0
Expected overtime after 17:00              2.2             0.1
Expected cost                            82.42            0.58
Wait limits                               kept          missed

Waits and other lengths are in minutes.
