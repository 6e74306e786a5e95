// Tests of WITHDRAW. model.tests also withdraws strikes at random.
import server/scenarios
import ../workshop { morning }
import ./demo { run_demo }
import ./reading { clean_report, withdrawn_in }
import ./rig { grand, list_piano, strike_request }
import ./server { cut_power_and_restart, send, send_at_once, with_server }

with scenarios

test "a sound grand passes once a strike of the wrong key is withdrawn" {
  with_server(() => {
    list_piano(grand.sections)
    for day in 0..3 { grand.sweep(day, _ => 0.0) }
    at = morning(0) + 10s * 83 - 5s  // The sweep reaches C4.1 after 83 strings.
    wrong = strike_request("C4.1", at, grand.tuning.peaks(61))
    first_reply = send("rig", wrong)
    expect send("inspector", "REPORT p1") == """
      OK lines=2
      verdict failed slipping=1 rough=0 unmeasured=0 unjudged=0 unchecked=0
      slipping C4.1 fell=100.11 neighbors_fell=0.00 days=2.0
      """

    expect send("inspector", "WITHDRAW p1 C4.1 {at}") == "OK"
    expect send("inspector", "REPORT p1") == clean_report
    history = send("inspector", "HISTORY p1 C4.1")
    expect withdrawn_in(history) == [true, false, false, false]

    // Nothing brings it back.
    expect send("inspector", "WITHDRAW p1 C4.1 {at}") == "OK"
    expect send("rig", wrong) == first_reply
    expect send("rig", strike_request("C4.1", at, grand.tuning.peaks(60))) == "ERR conflict"
    cut_power_and_restart()
    expect send("after", "REPORT p1") == clean_report
    expect send("after", "HISTORY p1 C4.1") == history
  })
}

test "a string that's really slipping is still found by the strikes that are left" {
  with_server(() => {
    list_piano(grand.sections)
    for day in 0..3 {
      grand.sweep(day, name => if name == "C4.2" { -3.0 * F64(day) } else { 0.0 })
    }

    beats = send("inspector", "BEATS p1")
    expect send("inspector", "WITHDRAW p1 C4.2 {morning(0) + 10s * 84}") == "OK"
    expect send("inspector", "REPORT p1").lines()[2]
      == "slipping C4.2 fell=3.00 neighbors_fell=0.00 days=1.0"
    expect send("inspector", "BEATS p1") == beats
  })
}

test "a withdrawn strike doesn't count as a neighbor's" {
  with_server(() => {
    expect run_demo().lines()[1]
      == "verdict failed slipping=1 rough=1 unmeasured=0 unjudged=3 unchecked=0"
    expect send("inspector", "WITHDRAW demo D4.1 2027-01-04T09:00:00+01:00") == "OK"
    expect send("inspector", "REPORT demo").lines()[1]
      == "verdict failed slipping=0 rough=1 unmeasured=0 unjudged=4 unchecked=0"
  })
}

test "a bad withdrawal is refused, and the report is unchanged" {
  (words, reason) = each(
    ("demo A4.1 2027-01-05T08:00:30Z", "newest_strike"),
    ("demo A4.1 2027-01-04T08:00:31Z", "unknown_strike"),
    ("demo A4.1 9999-01-01T00:00:00Z", "unknown_strike"),
    ("demo A4.2 2027-01-04T08:00:30Z", "unlisted_string"),
    ("other A4.1 2027-01-04T08:00:30Z", "unknown_piano"),
    ("demo A4.1", "bad_arguments"),
    ("demo A4.1 2027-01-04T08:00:30Z 440", "bad_arguments"),
    ("de/mo A4.1 2027-01-04T08:00:30Z", "bad_serial"),
    ("demo A4 2027-01-04T08:00:30Z", "bad_string"),
    ("demo A4.1 monday", "bad_time"),
  )
  with_server(() => {
    report = run_demo()
    expect send("inspector", "WITHDRAW {words}") == "ERR {reason}"
    expect send("inspector", "REPORT demo") == report
  })
}

test "when inspectors withdraw while rigs strike, the newest stands and no withdrawal is lost" {
  with_server(() => {
    _ = run_demo()
    replies = send_at_once([
      "WITHDRAW demo A4.1 2027-01-04T08:00:30Z",
      "STRIKE demo A4.1 2027-01-04T08:00:30Z 440.00 880.92 1323.69 1769.21",
      "WITHDRAW demo A4.1 2027-01-05T08:00:30Z",
      "STRIKE demo A4.1 2027-01-05T08:00:35Z",
    ])
    expect replies[0] == "OK"
      and replies[1].starts_with("OK usable ")
      and replies[3] == "OK unusable"
    expect replies[2] is "OK" | "ERR newest_strike"
    expect withdrawn_in(send("inspector", "HISTORY demo A4.1")) == [true, replies[2] == "OK", false]
  })
}

test "whatever fails, a confirmed withdrawal is kept, and a retry is safe" {
  with_server(() => {
    _ = run_demo()
    request = "WITHDRAW demo A4.1 2027-01-04T08:00:30Z"
    reply = simulate(() => send("inspector", request))
    cut_power_and_restart()
    if reply == "OK" {
      expect withdrawn_in(send("after", "HISTORY demo A4.1")) == [true, false]
    }

    expect send("after", request) == "OK"
    expect withdrawn_in(send("after", "HISTORY demo A4.1")) == [true, false]
  })
}
