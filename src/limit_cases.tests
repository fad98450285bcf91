// The owner's examples of limits, run through the real main.
import server/scenarios { CommandResult }
import ./tool { expect_run, refusal, report_that_misses }

test "a late limit moves visits between morning and afternoon" with scenarios {
  day = """
    hours 09:00-11:10
    lunch 09:50-10:20
    grid 10
    waiting-cost 3
    idle-cost 2
    overtime-cost 2
    visit child exam
    count 2
    no-show 0%
    lengths 10:4 30:1
    visit filling
    count 2
    no-show 0%
    lengths 20:7 40:3
    late-limit 4%
    """
  page = """
    Start  Visit        Average wait  Half wait at most  9 in 10 at most
    09:00  filling               0.0                  0                0
    09:30  filling               3.0                  0               10
    09:50  -- lunch --
    10:20  child exam            0.0                  0                0
    10:30  child exam            4.0                  0               20

                                     This template  Without limits
    Chance of finishing after 11:10           4.0%            6.0%
    Expected waiting, all patients             7.0             4.0
    Expected idle chair time                   7.0            14.0
    Expected overtime in lunch                 9.0             4.0
    Expected overtime after 11:10              0.4             1.2
    Expected cost                            53.80           50.40
    Late limit                                kept          missed

    Waits and other lengths are in minutes.

    """
  expect_run(day, CommandResult { stdout: page })
}

test "a visit type's wait limit can be looser than the general one" with scenarios {
  day = """
    Wait-Limit 10 Filling
    hours 09:00-11:00
    lunch 09:50-10:20
    grid 10
    waiting-cost 1
    idle-cost 3
    visit child exam
    count 2
    no-show 20%
    lengths 10:7 20:3
    visit filling
    count 2
    no-show 0%
    lengths 20:7 40:3
    wait-limit 0
    pin 09:10 child exam
    """
  page = """
    Start  Visit                Average wait  Half wait at most  9 in 10 at most  Wait limit
    09:10  child exam (pinned)           0.0                  0                0           0
    09:20  filling                       2.4                  0               10          10
    09:50  -- lunch --
    10:20  child exam                    0.0                  0                0           0
    10:30  filling                       2.4                  0               10          10

                                     This template  Without limits
    Chance of finishing after 11:00          30.0%            0.0%
    Expected waiting, all patients             4.8             6.2
    Expected idle chair time                  19.3             7.9
    Expected overtime in lunch                 3.7             4.7
    Expected overtime after 11:00              3.7             0.0
    Expected cost                            96.24           51.08
    Wait limits                               kept          missed

    Waits and other lengths are in minutes.

    """
  expect_run(day, CommandResult { stdout: page })
}

test "a starting template that misses a limit gives way to a dearer one" with scenarios {
  day = """
    hours 09:00-11:00
    lunch 09:50-10:20
    grid 10
    waiting-cost 2
    idle-cost 1
    visit child exam
    count 2
    no-show 0%
    lengths 10:3 20:2
    visit filling
    count 2
    no-show 0%
    lengths 20:4 50:1
    late-limit 10%
    wait-limit 0 child exam
    slot 09:00 child exam
    slot 09:20 filling
    slot 10:20 child exam
    slot 10:30 filling
    """
  page = """
    Start  Visit        Average wait  Half wait at most  9 in 10 at most  Wait limit
    09:00  filling               0.0                  0                0           -
    09:20  filling               6.0                  0               30           -
    09:50  -- lunch --
    10:20  child exam            0.8                  0                0           0
    10:40  child exam            0.6                  0                0           0

                                     This template  Starting template  Without limits
    Chance of finishing after 11:00           2.6%              20.0%           20.0%
    Expected waiting, all patients             7.4                4.0             5.9
    Expected idle chair time                  12.2               14.0             3.6
    Expected overtime in lunch                 7.6                4.0             7.3
    Expected overtime after 11:00              0.3                4.8             2.1
    Expected cost                            50.64              48.40           43.47
    Wait limits                               kept               kept          missed
    Late limit                                kept             missed          missed

    Waits and other lengths are in minutes.

    """
  expect_run(day, CommandResult { stdout: page })
}

test "the wait limits are kept ahead of the late limit" with scenarios {
  day = """
    hours 09:00-10:20
    grid 10
    waiting-cost 1
    idle-cost 1
    overtime-cost 2
    visit child exam
    count 1
    no-show 0%
    lengths 10:4 30:1
    visit filling
    count 2
    no-show 0%
    lengths 20:70 30:29 50:1
    late-limit 5%
    wait-limit 0
    """
  page = """
    Start  Visit       Average wait  Half wait at most  9 in 10 at most  Wait limit
    09:00  filling              0.0                  0                0           0
    09:30  filling              0.2                  0                0           0
    10:00  child exam           0.3                  0                0           0

                                     This template  Without limits
    Chance of finishing after 10:20          21.0%            2.6%
    Expected waiting, all patients             0.5             4.5
    Expected idle chair time                  13.9             4.9
    Expected overtime in lunch                 0.0             0.0
    Expected overtime after 10:20              2.2             0.3
    Expected cost                            18.80           10.02
    Wait limits                               kept          missed
    Late limit                              missed            kept

    Waits and other lengths are in minutes.

    """
  expect_run(day, report_that_misses(page, "the late limit"))
}

test "each slot that's over its wait limit is marked, pinned or not" with scenarios {
  day = """
    hours 09:00-10:20
    grid 10
    waiting-cost 2
    idle-cost 3
    overtime-cost 2
    visit child exam
    count 2
    no-show 0%
    lengths 10:4 30:1
    visit filling
    count 2
    no-show 0%
    lengths 20:70 30:29 50:1
    wait-limit 0
    pin 09:10 child exam
    pin 09:00 filling
    """
  page = """
    Start  Visit                Average wait  Half wait at most  9 in 10 at most  Wait limit
    09:00  filling (pinned)              0.0                  0                0           0
    09:10  child exam (pinned)          13.2                 10               20           0  missed
    09:50  filling                       0.7                  0                0           0
    10:10  child exam                    3.9                  0               10           0  missed

                                     This template  Without limits
    Chance of finishing after 10:20          47.8%           21.6%
    Expected waiting, all patients            17.8            30.8
    Expected idle chair time                  13.5             0.0
    Expected overtime in lunch                 0.0             0.0
    Expected overtime after 10:20              7.9             3.3
    Expected cost                            92.08           68.14
    Wait limits                             missed          missed

    Waits and other lengths are in minutes.

    """
  expect_run(day, report_that_misses(page, "the wait limit of 0 minutes"))
}

test "a late limit that's missed is missed by as few points as possible" with scenarios {
  day = """
    hours 09:00-10:30
    grid 10
    waiting-cost 3
    idle-cost 1
    visit child exam
    count 1
    no-show 0%
    lengths 10:7 20:3
    visit filling
    count 2
    no-show 0%
    lengths 20:70 30:29 50:1
    late-limit 0%
    """
  page = """
    Start  Visit       Average wait  Half wait at most  9 in 10 at most
    09:00  filling              0.0                  0                0
    09:30  filling              0.2                  0                0
    10:00  child exam           0.3                  0                0

                                     This template  Without limits
    Chance of finishing after 10:30           0.4%            1.3%
    Expected waiting, all patients             0.5             0.2
    Expected idle chair time                  13.9            14.0
    Expected overtime in lunch                 0.0             0.0
    Expected overtime after 10:30              0.0             0.1
    Expected cost                            15.70           15.19
    Late limit                              missed          missed

    Waits and other lengths are in minutes.

    """
  expect_run(day, report_that_misses(page, "the late limit"))
}

test "a full day with every slot pinned keeps both limits" with scenarios {
  day = """
    hours 08:30-17:30
    lunch 13:00-14:00
    grid 5
    waiting-cost 1
    idle-cost 3
    overtime-cost 5
    visit exam
    count 10
    no-show 12%
    lengths 10:20 15:45 20:25 25:7 35:3
    visit child exam
    count 3
    no-show 15%
    lengths 10:30 15:20 20:5
    visit filling
    count 4
    no-show 6%
    lengths 20:8 30:25 40:14 50:5 60:2
    visit crown prep
    count 1
    no-show 3%
    lengths 50:4 60:9 75:5 90:2
    visit extraction
    count 1
    no-show 5%
    lengths 20:6 30:8 45:4 75:2
    visit emergency
    count 2
    no-show 30%
    lengths 10:4 20:8 30:4 45:1
    late-limit 10%
    wait-limit 30
    pin 08:30 exam
    pin 08:40 exam
    pin 08:55 exam
    pin 09:10 exam
    pin 09:25 exam
    pin 09:40 exam
    pin 09:55 exam
    pin 10:15 exam
    pin 10:30 filling
    pin 11:00 emergency
    pin 11:20 crown prep
    pin 12:30 extraction
    pin 14:00 exam
    pin 14:10 child exam
    pin 14:20 child exam
    pin 14:30 child exam
    pin 14:45 filling
    pin 15:15 exam
    pin 15:30 emergency
    pin 15:50 filling
    pin 16:25 filling
    """
  page = """
    Start  Visit                Average wait  Half wait at most  9 in 10 at most  Wait limit
    08:30  exam (pinned)                 0.0                  0                0          30
    08:40  exam (pinned)                 5.8                  5               10          30
    08:55  exam (pinned)                 6.7                  5               15          30
    09:10  exam (pinned)                 7.7                  5               20          30
    09:25  exam (pinned)                 8.6                  5               20          30
    09:40  exam (pinned)                 9.4                  5               25          30
    09:55  exam (pinned)                10.2                  5               25          30
    10:15  exam (pinned)                 7.5                  5               25          30
    10:30  filling (pinned)              8.7                  5               25          30
    11:00  emergency (pinned)           12.7                 10               30          30
    11:20  crown prep (pinned)          11.5                  5               30          30
    12:30  extraction (pinned)          10.4                  5               30          30
    13:00  -- lunch --
    14:00  exam (pinned)                 0.5                  0                0          30
    14:10  child exam (pinned)           6.3                  5               15          30
    14:20  child exam (pinned)           7.8                  5               15          30
    14:30  child exam (pinned)           9.2                 10               20          30
    14:45  filling (pinned)              6.7                  5               15          30
    15:15  exam (pinned)                10.8                 10               30          30
    15:30  emergency (pinned)           11.6                 10               30          30
    15:50  filling (pinned)             10.4                  5               30          30
    16:25  filling (pinned)             11.1                  5               30          30

                                     This template  Without limits
    Chance of finishing after 17:30           9.9%            9.9%
    Expected waiting, all patients           151.7           151.7
    Expected idle chair time                  41.5            41.5
    Expected overtime in lunch                15.2            15.2
    Expected overtime after 17:30              1.5             1.5
    Expected cost                           360.07          360.07
    Wait limits                               kept            kept
    Late limit                                kept            kept

    Waits and other lengths are in minutes.

    """
  expect_run(day, CommandResult { stdout: page })
}

test "a wait limit for a visit type whose count is 0 is kept" with scenarios {
  day = """
    hours 09:00-10:00
    grid 10
    waiting-cost 1
    idle-cost 2
    visit exam
    count 3
    lengths 10:0.59 20:0.4098 30:0.0002
    visit crown
    count 0
    lengths 60:1
    wait-limit 0 crown
    """
  page = """
    Start  Visit  Average wait  Half wait at most  9 in 10 at most  Wait limit
    09:00  exam            0.0                  0                0           -
    09:10  exam            4.1                  0               10           -
    09:20  exam            8.2                 10               20           -

                                     This template  Without limits
    Chance of finishing after 10:00          <0.1%           <0.1%
    Expected waiting, all patients            12.3            12.3
    Expected idle chair time                   0.0             0.0
    Expected overtime in lunch                 0.0             0.0
    Expected overtime after 10:00              0.0             0.0
    Expected cost                            12.31           12.31
    Wait limits                               kept            kept

    Waits and other lengths are in minutes.

    """
  expect_run(day, CommandResult { stdout: page })
}

test "the general wait limit, a visit type's and the late limit are all named" with scenarios {
  day = """
    hours 09:00-10:00
    grid 10
    waiting-cost 1
    idle-cost 2
    visit exam
    count 2
    lengths 10:2 20:3
    visit filling
    count 2
    lengths 20:3 30:2
    pin 09:00 filling
    pin 09:10 exam
    pin 09:30 filling
    late-limit 10%
    wait-limit 5
    wait-limit 1 filling
    """
  page = """
    Start  Visit             Average wait  Half wait at most  9 in 10 at most  Wait limit
    09:00  filling (pinned)           0.0                  0                0           1
    09:10  exam (pinned)             14.0                 10               20           5  missed
    09:30  filling (pinned)          10.0                 10               20           1  missed
    09:50  exam                      14.0                 10               20           5  missed

                                     This template  Without limits
    Chance of finishing after 10:00          94.2%           94.2%
    Expected waiting, all patients            38.0            38.0
    Expected idle chair time                   0.0             0.0
    Expected overtime in lunch                 0.0             0.0
    Expected overtime after 10:00             20.0            20.0
    Expected cost                            98.00           98.00
    Wait limits                             missed          missed
    Late limit                              missed          missed

    Waits and other lengths are in minutes.

    """
  missed = "the wait limit of 5 minutes and the wait limit of 1 minute for \"filling\" "
    + "and the late limit"
  expect_run(day, report_that_misses(page, missed))
}

test "a word after a wait limit's number names a visit type" with scenarios {
  day = """
    hours 09:00-10:00
    grid 10
    waiting-cost 1
    idle-cost 2
    visit exam
    count 2
    lengths 10:2 20:3
    wait-limit 30 minutes
    """
  expect_run(day, refusal("line 8: there's no visit type \"minutes\""))
}
