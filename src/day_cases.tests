// The owner's examples of days with no limits and no starting template, run through the real main.
import server/scenarios { CommandResult }
import ./tool { expect_run, refusal }

test "a morning that runs past the end of lunch delays the afternoon" with scenarios {
  day = """
    hours 11:00-13:10
    lunch 12:00-12:30
    grid 10
    waiting-cost 1
    idle-cost 2
    visit root canal
    count 1
    no-show 20%
    lengths 60:3 90:2
    visit exam
    count 3
    lengths 10:2 20:3
    pin 11:20 root canal
    pin 12:30 exam
    """
  page = """
    Start  Visit                Average wait  Half wait at most  9 in 10 at most
    11:00  exam                          0.0                  0                0
    11:20  root canal (pinned)           0.0                  0                0
    12:00  -- lunch --
    12:30  exam (pinned)                 6.4                  0               20
    12:50  exam                          5.1                  0               20

    Chance of finishing after 13:10   26.9%
    Expected waiting, all patients     11.5
    Expected idle chair time           14.7
    Expected overtime in lunch         19.2
    Expected overtime after 13:10       3.8
    Expected cost                    110.08

    Waits and other lengths are in minutes.

    """
  expect_run(day, CommandResult { stdout: page })
}

test "a day with too much work is planned, and shown as late" with scenarios {
  day = """
    hours 16:00-17:00
    grid 10
    waiting-cost 1
    idle-cost 2
    visit filling
    count 3
    no-show 1%
    lengths 40:3 50:2
    """
  page = """
    Start  Visit    Average wait  Half wait at most  9 in 10 at most
    16:00  filling           0.0                  0                0
    16:40  filling           4.0                  0               10
    16:50  filling          37.6                 40               50

    Chance of finishing after 17:00  >99.9%
    Expected waiting, all patients     41.1
    Expected idle chair time            0.5
    Expected overtime in lunch          0.0
    Expected overtime after 17:00      71.1
    Expected cost                    255.47

    Waits and other lengths are in minutes.

    """
  expect_run(day, CommandResult { stdout: page })
}

test "a day with more visits than starts is refused" with scenarios {
  day = """
    hours 11:00-14:00
    lunch 12:00-13:00
    grid 20
    waiting-cost 1
    idle-cost 2
    visit exam
    count 7
    lengths 10:2 20:3
    """
  expect_run(day, refusal("the counts add up to 7, but the grid has room for 6"))
}
