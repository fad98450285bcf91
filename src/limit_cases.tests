// The owner's examples of limits, run through the real main.
import server/scenarios { CommandResult, run_command }
import ./main

fn expect_run(day: Str, expected: CommandResult) {
  scenarios.run(main.main, autostart: false, files: [("day.txt", day)], () => {
    expect run_command("day.txt") == expected
  })
}

test "a full day with every slot pinned keeps both limits" with scenarios {
  day = """
    hours 08:30-17:30
    lunch 13:00-14:00
    grid 5
    waiting-cost 1
    idle-cost 3
    overtime-cost 5
    visit exam
    count 10
    no-show 12%
    lengths 10:20 15:45 20:25 25:7 35:3
    visit child exam
    count 3
    no-show 15%
    lengths 10:30 15:20 20:5
    visit filling
    count 4
    no-show 6%
    lengths 20:8 30:25 40:14 50:5 60:2
    visit crown prep
    count 1
    no-show 3%
    lengths 50:4 60:9 75:5 90:2
    visit extraction
    count 1
    no-show 5%
    lengths 20:6 30:8 45:4 75:2
    visit emergency
    count 2
    no-show 30%
    lengths 10:4 20:8 30:4 45:1
    late-limit 10%
    wait-limit 30
    pin 08:30 exam
    pin 08:40 exam
    pin 08:55 exam
    pin 09:10 exam
    pin 09:25 exam
    pin 09:40 exam
    pin 09:55 exam
    pin 10:15 exam
    pin 10:30 filling
    pin 11:00 emergency
    pin 11:20 crown prep
    pin 12:30 extraction
    pin 14:00 exam
    pin 14:10 child exam
    pin 14:20 child exam
    pin 14:30 child exam
    pin 14:45 filling
    pin 15:15 exam
    pin 15:30 emergency
    pin 15:50 filling
    pin 16:25 filling
    """
  page = """
    Start  Visit                Average wait  Half wait at most  9 in 10 at most  Wait limit
    08:30  exam (pinned)                 0.0                  0                0          30
    08:40  exam (pinned)                 5.8                  5               10          30
    08:55  exam (pinned)                 6.7                  5               15          30
    09:10  exam (pinned)                 7.7                  5               20          30
    09:25  exam (pinned)                 8.6                  5               20          30
    09:40  exam (pinned)                 9.4                  5               25          30
    09:55  exam (pinned)                10.2                  5               25          30
    10:15  exam (pinned)                 7.5                  5               25          30
    10:30  filling (pinned)              8.7                  5               25          30
    11:00  emergency (pinned)           12.7                 10               30          30
    11:20  crown prep (pinned)          11.5                  5               30          30
    12:30  extraction (pinned)          10.4                  5               30          30
    13:00  -- lunch --
    14:00  exam (pinned)                 0.5                  0                0          30
    14:10  child exam (pinned)           6.3                  5               15          30
    14:20  child exam (pinned)           7.8                  5               15          30
    14:30  child exam (pinned)           9.2                 10               20          30
    14:45  filling (pinned)              6.7                  5               15          30
    15:15  exam (pinned)                10.8                 10               30          30
    15:30  emergency (pinned)           11.6                 10               30          30
    15:50  filling (pinned)             10.4                  5               30          30
    16:25  filling (pinned)             11.1                  5               30          30

                                     This template  Without limits
    Chance of finishing after 17:30           9.9%            9.9%
    Expected waiting, all patients           151.7           151.7
    Expected idle chair time                  41.5            41.5
    Expected overtime in lunch                15.2            15.2
    Expected overtime after 17:30              1.5             1.5
    Expected cost                           360.07          360.07
    Wait limits                               kept            kept
    Late limit                                kept            kept

    Waits and other lengths are in minutes.

    """
  expect_run(day, CommandResult { stdout: page })
}
