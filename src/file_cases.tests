// The owner's examples of how a day file may be written, run through the real main.
import server/scenarios { CommandResult }
import ./tool { expect_run, refusal }

const day_to_join = """
  hours 09:00-10:20
  grid 10
  waiting-cost 1
  idle-cost 3
  overtime-cost 2
  visit exam
  count 2
  lengths 10:2 20:3
  visit filling
  count 1
  lengths 30:3 50:2

  """

test "a limits file with byte-order marks can be joined to the day" with scenarios {
  limits = "\u{FEFF}# Our limits\r\nlate-limit 20%\r\n\u{FEFF}wait-limit 10\r\n"
  page = """
    Start  Visit    Average wait  Half wait at most  9 in 10 at most  Wait limit
    09:00  exam              0.0                  0                0          10
    09:10  exam              6.0                 10               10          10
    09:30  filling           3.6                  0               10          10

                                     This template  Without limits
    Chance of finishing after 10:20          14.4%           14.4%
    Expected waiting, all patients             9.6             9.6
    Expected idle chair time                   1.6             1.6
    Expected overtime in lunch                 0.0             0.0
    Expected overtime after 10:20              1.4             1.4
    Expected cost                            17.28           17.28
    Wait limits                               kept            kept
    Late limit                                kept            kept

    Waits and other lengths are in minutes.

    """
  expect_run("\u{FEFF}{day_to_join}{limits}", CommandResult { stdout: page })
}

test "a byte-order mark doesn't change the line of a later mistake" with scenarios {
  day = "{day_to_join}\u{FEFF}late-limit 20%\nwait-limit 10 crown\n"
  expect_run(day, refusal("line 13: there's no visit type \"crown\""))
}
