// The owner's examples of starts that are off the grid, run through the real main.
import server/scenarios
import ./tool { expect_run, refusal, report_with_warnings }

test "a book in quarter hours is compared on a 10-minute grid" with scenarios {
  day = """
    hours 08:00-09:30
    grid 10
    waiting-cost 1
    idle-cost 2
    visit exam
    count 3
    no-show 10%
    lengths 10:2 20:4 30:1
    visit filling
    count 1
    lengths 30:3 40:2
    slot 08:00 exam
    slot 08:15 filling
    slot 08:45 exam
    slot 09:00 exam
    """
  page = """
    Start  Visit    Average wait  Half wait at most  9 in 10 at most
    08:00  filling           0.0                  0                0
    08:30  exam              4.0                  0               10
    08:50  exam              3.9                  0               10
    09:10  exam              3.9                  0               10

                                     This template  Starting template
    Chance of finishing after 09:30          30.8%              24.6%
    Expected waiting, all patients            10.6               27.1
    Expected idle chair time                   6.5                2.4
    Expected overtime in lunch                 0.0                0.0
    Expected overtime after 09:30              4.0                3.3
    Expected cost                            35.50              41.99

    Waits and other lengths are in minutes.

    """
  warnings: List<Text> = [
    "line 13: 08:15 was moved to 08:10, the nearest time on the grid",
    "line 14: 08:45 was moved to 08:40, the nearest time on the grid",
  ]
  expect_run(day, report_with_warnings(page, warnings))
}

test "snaps are told in the file's order, and a tie keeps the snapped template" with scenarios {
  day = """
    hours 08:00-10:00
    grid 10
    waiting-cost 1
    idle-cost 0
    visit exam
    count 4
    lengths 10:1
    slot 09:21 exam
    slot 08:04 exam
    slot 08:35 exam
    slot 08:56 exam
    """
  page = """
    Start  Visit  Average wait  Half wait at most  9 in 10 at most
    08:00  exam            0.0                  0                0
    08:30  exam            0.0                  0                0
    09:00  exam            0.0                  0                0
    09:20  exam            0.0                  0                0

                                     This template  Starting template
    Chance of finishing after 10:00           0.0%               0.0%
    Expected waiting, all patients             0.0                0.0
    Expected idle chair time                  50.0               50.0
    Expected overtime in lunch                 0.0                0.0
    Expected overtime after 10:00              0.0                0.0
    Expected cost                             0.00               0.00

    Waits and other lengths are in minutes.

    """
  warnings: List<Text> = [
    "line 8: 09:21 was moved to 09:20, the nearest time on the grid",
    "line 9: 08:04 was moved to 08:00, the nearest time on the grid",
    "line 10: 08:35 was moved to 08:30, the nearest time on the grid",
    "line 11: 08:56 was moved to 09:00, the nearest time on the grid",
  ]
  expect_run(day, report_with_warnings(page, warnings))
}

test "the grid counts from opening, in the afternoon too" with scenarios {
  day = """
    hours 08:05-14:00
    lunch 12:00-13:00
    grid 15
    waiting-cost 1
    idle-cost 0
    visit exam
    count 4
    lengths 15:1
    slot 08:12 exam
    slot 09:13 exam
    slot 13:00 exam
    slot 13:30 exam
    """
  page = """
    Start  Visit        Average wait  Half wait at most  9 in 10 at most
    08:05  exam                  0.0                  0                0
    09:20  exam                  0.0                  0                0
    12:00  -- lunch --
    13:05  exam                  0.0                  0                0
    13:35  exam                  0.0                  0                0

                                     This template  Starting template
    Chance of finishing after 14:00           0.0%               0.0%
    Expected waiting, all patients             0.0                0.0
    Expected idle chair time                 225.0              225.0
    Expected overtime in lunch                 0.0                0.0
    Expected overtime after 14:00              0.0                0.0
    Expected cost                             0.00               0.00

    Waits and other lengths are in minutes.

    """
  warnings: List<Text> = [
    "line 9: 08:12 was moved to 08:05, the nearest time on the grid",
    "line 10: 09:13 was moved to 09:20, the nearest time on the grid",
    "line 11: 13:00 was moved to 13:05, the nearest time on the grid",
    "line 12: 13:30 was moved to 13:35, the nearest time on the grid",
  ]
  expect_run(day, report_with_warnings(page, warnings))
}

test "the starting template's figures and verdicts are for the snapped times" with scenarios {
  day = """
    hours 08:00-09:20
    grid 10
    waiting-cost 1
    idle-cost 3
    overtime-cost 2
    visit exam
    count 3
    lengths 10:2 20:3
    visit emergency
    count 1
    no-show 20%
    lengths 10:1 20:3
    pin 08:40 emergency
    wait-limit 10
    slot 08:00 exam
    slot 08:15 exam
    slot 08:25 exam
    """
  page = """
    Start  Visit               Average wait  Half wait at most  9 in 10 at most  Wait limit
    08:00  exam                         0.0                  0                0          10
    08:20  exam                         0.0                  0                0          10
    08:40  emergency (pinned)           0.0                  0                0          10
    08:50  exam                         6.0                 10               10          10

                                     This template  Starting template  Without limits
    Chance of finishing after 09:20           0.0%               0.0%            0.0%
    Expected waiting, all patients             6.0               24.9            17.3
    Expected idle chair time                  10.0                0.6             1.6
    Expected overtime in lunch                 0.0                0.0             0.0
    Expected overtime after 09:20              0.0                0.0             0.0
    Expected cost                            36.00              26.83           22.08
    Wait limits                               kept             missed          missed

    Waits and other lengths are in minutes.

    """
  warnings: List<Text> = [
    "line 16: 08:15 was moved to 08:10, the nearest time on the grid",
    "line 17: 08:25 was moved to 08:20, the nearest time on the grid",
  ]
  expect_run(day, report_with_warnings(page, warnings))
}

test "a start during lunch isn't snapped" with scenarios {
  day = """
    hours 11:00-14:00
    lunch 12:00-13:00
    grid 10
    waiting-cost 2
    idle-cost 1
    visit exam
    count 2
    lengths 10:2 20:3
    slot 11:00 exam
    slot 12:58 exam
    """
  page = """
    Start  Visit        Average wait  Half wait at most  9 in 10 at most
    11:00  exam                  0.0                  0                0
    11:20  exam                  0.0                  0                0
    12:00  -- lunch --

    Chance of finishing after 14:00  0.0%
    Expected waiting, all patients    0.0
    Expected idle chair time          4.0
    Expected overtime in lunch        0.0
    Expected overtime after 14:00     0.0
    Expected cost                    4.00

    Waits and other lengths are in minutes.

    """
  warnings: List<Text> = ["the starting template was left out: 12:58 is during lunch"]
  expect_run(day, report_with_warnings(page, warnings))
}

test "a start before opening isn't snapped" with scenarios {
  day = """
    hours 08:00-09:00
    grid 10
    waiting-cost 1
    idle-cost 2
    visit exam
    count 2
    lengths 10:3 20:2
    slot 07:58 exam
    slot 08:30 exam
    """
  page = """
    Start  Visit  Average wait  Half wait at most  9 in 10 at most
    08:00  exam            0.0                  0                0
    08:10  exam            4.0                  0               10

    Chance of finishing after 09:00  0.0%
    Expected waiting, all patients    4.0
    Expected idle chair time          0.0
    Expected overtime in lunch        0.0
    Expected overtime after 09:00     0.0
    Expected cost                    4.00

    Waits and other lengths are in minutes.

    """
  warnings: List<Text> = ["the starting template was left out: 07:58 is outside the day's hours"]
  expect_run(day, report_with_warnings(page, warnings))
}

test "a start at the end of lunch snaps later, and the template is kept" with scenarios {
  day = """
    hours 11:00-13:40
    lunch 12:00-12:45
    grid 10
    waiting-cost 1
    idle-cost 2
    visit exam
    count 3
    lengths 10:2 20:3
    visit filling
    count 1
    lengths 30:3 40:2
    slot 11:00 exam
    slot 11:15 exam
    slot 12:45 filling
    slot 13:15 exam
    """
  page = """
    Start  Visit        Average wait  Half wait at most  9 in 10 at most
    11:00  exam                  0.0                  0                0
    11:20  exam                  0.0                  0                0
    11:40  exam                  0.0                  0                0
    12:00  -- lunch --
    12:50  filling               0.0                  0                0

                                     This template  Starting template
    Chance of finishing after 13:40           0.0%              24.0%
    Expected waiting, all patients             0.0               20.0
    Expected idle chair time                  17.0               33.0
    Expected overtime in lunch                 0.0                0.0
    Expected overtime after 13:40              0.0                2.4
    Expected cost                            34.00              93.20

    Waits and other lengths are in minutes.

    """
  warnings: List<Text> = [
    "line 13: 11:15 was moved to 11:10, the nearest time on the grid",
    "line 14: 12:45 was moved to 12:50, the nearest time on the grid",
    "line 15: 13:15 was moved to 13:10, the nearest time on the grid",
  ]
  expect_run(day, report_with_warnings(page, warnings))
}

test "starts snap away from lunch and closing" with scenarios {
  day = """
    hours 08:00-17:00
    lunch 12:00-12:41
    grid 10
    waiting-cost 1
    idle-cost 0
    visit exam
    count 3
    lengths 10:1
    slot 11:58 exam
    slot 12:41 exam
    slot 16:58 exam
    """
  page = """
    Start  Visit        Average wait  Half wait at most  9 in 10 at most
    11:50  exam                  0.0                  0                0
    12:00  -- lunch --
    12:50  exam                  0.0                  0                0
    16:50  exam                  0.0                  0                0

                                     This template  Starting template
    Chance of finishing after 17:00           0.0%               0.0%
    Expected waiting, all patients             0.0                0.0
    Expected idle chair time                 469.0              469.0
    Expected overtime in lunch                 0.0                0.0
    Expected overtime after 17:00              0.0                0.0
    Expected cost                             0.00               0.00

    Waits and other lengths are in minutes.

    """
  warnings: List<Text> = [
    "line 9: 11:58 was moved to 11:50, the nearest time on the grid",
    "line 10: 12:41 was moved to 12:50, the nearest time on the grid",
    "line 11: 16:58 was moved to 16:50, the nearest time on the grid",
  ]
  expect_run(day, report_with_warnings(page, warnings))
}

test "a day that ends at midnight is no different" with scenarios {
  day = """
    hours 22:00-24:00
    grid 25
    waiting-cost 1
    idle-cost 0
    visit exam
    count 2
    lengths 10:1
    slot 22:25 exam
    slot 23:58 exam
    """
  page = """
    Start  Visit  Average wait  Half wait at most  9 in 10 at most
    22:25  exam            0.0                  0                0
    23:40  exam            0.0                  0                0

                                     This template  Starting template
    Chance of finishing after 24:00           0.0%               0.0%
    Expected waiting, all patients             0.0                0.0
    Expected idle chair time                  90.0               90.0
    Expected overtime in lunch                 0.0                0.0
    Expected overtime after 24:00              0.0                0.0
    Expected cost                             0.00               0.00

    Waits and other lengths are in minutes.

    """
  warnings: List<Text> = ["line 9: 23:58 was moved to 23:40, the nearest time on the grid"]
  expect_run(day, report_with_warnings(page, warnings))
}

test "two starts that land on one time get the template left out" with scenarios {
  day = """
    hours 11:00-13:40
    lunch 12:00-12:45
    grid 10
    waiting-cost 1
    idle-cost 2
    visit exam
    count 2
    lengths 10:2 20:3
    slot 12:45 exam
    slot 12:50 exam
    """
  page = """
    Start  Visit        Average wait  Half wait at most  9 in 10 at most
    11:00  exam                  0.0                  0                0
    11:10  exam                  6.0                 10               10
    12:00  -- lunch --

    Chance of finishing after 13:40  0.0%
    Expected waiting, all patients    6.0
    Expected idle chair time          0.0
    Expected overtime in lunch        0.0
    Expected overtime after 13:40     0.0
    Expected cost                    6.00

    Waits and other lengths are in minutes.

    """
  warnings: List<Text> = [
    "line 9: 12:45 was moved to 12:50, the nearest time on the grid",
    "the starting template was left out: counting pins, it has more than one slot at 12:50",
  ]
  expect_run(day, report_with_warnings(page, warnings))
}

test "a pin at the end of lunch is refused if it's off the grid" with scenarios {
  day = """
    hours 11:00-13:40
    lunch 12:00-12:45
    grid 10
    waiting-cost 1
    idle-cost 2
    visit exam
    count 2
    lengths 10:2 20:3
    pin 12:45 exam
    """
  expect_run(day, refusal("a pin can't be kept: 12:45 isn't on the 10-minute grid from 11:00"))
}

test "one start is snapped across lunch, and another onto its pin" with scenarios {
  day = """
    hours 11:00-13:20
    lunch 11:55-12:00
    grid 30
    waiting-cost 1
    idle-cost 2
    visit exam
    count 2
    lengths 20:3 40:2
    visit emergency
    count 1
    no-show 40%
    lengths 30:1
    pin 13:00 emergency
    slot 11:54 exam
    slot 11:00 exam
    slot 13:05 emergency
    """
  page = """
    Start  Visit               Average wait  Half wait at most  9 in 10 at most
    11:00  exam                         0.0                  0                0
    11:55  -- lunch --
    12:00  exam                         0.0                  0                0
    13:00  emergency (pinned)           0.0                  0                0

                                     This template  Starting template
    Chance of finishing after 13:20          60.0%              60.0%
    Expected waiting, all patients             0.0                0.0
    Expected idle chair time                  59.0               59.0
    Expected overtime in lunch                 0.0                0.0
    Expected overtime after 13:20              6.0                6.0
    Expected cost                           136.00             136.00

    Waits and other lengths are in minutes.

    """
  warnings: List<Text> = [
    "line 14: 11:54 was moved to 12:00, the nearest time on the grid",
    "line 16: 13:05 was moved to 13:00, the nearest time on the grid",
  ]
  expect_run(day, report_with_warnings(page, warnings))
}

test "a snapped start is told before the warning that a count is wrong" with scenarios {
  day = """
    hours 09:00-10:10
    grid 10
    waiting-cost 1
    idle-cost 2
    visit exam
    count 3
    no-show 10%
    lengths 10:2 20:3
    slot 09:00 exam
    slot 09:25 exam
    """
  page = """
    Start  Visit  Average wait  Half wait at most  9 in 10 at most
    09:00  exam            0.0                  0                0
    09:10  exam            5.4                 10               10
    09:30  exam            2.9                  0               10

    Chance of finishing after 10:10   0.0%
    Expected waiting, all patients     7.5
    Expected idle chair time           4.1
    Expected overtime in lunch         0.0
    Expected overtime after 10:10      0.0
    Expected cost                    15.72

    Waits and other lengths are in minutes.

    """
  warnings: List<Text> = [
    "line 10: 09:25 was moved to 09:20, the nearest time on the grid",
    "the starting template was left out: counting pins, it has 2 of \"exam\", whose count is 3",
  ]
  expect_run(day, report_with_warnings(page, warnings))
}
