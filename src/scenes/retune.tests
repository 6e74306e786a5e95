// Tests of RETUNE. What it does to a listing is tested with that listing's command.
import server/scenarios
import ../workshop { morning }
import ./rig { a4_fit, a4_peaks, list_piano, new_year, small }
import ./server { send, send_at_once, sign_in, with_server }

with scenarios

test "a retuning names strings on the list, and can't be dated in the future" {
  with_server(() => {
    list_piano("A0-C8:1")
    at = "2027-02-01T08:00:00Z"
    expect send("tuner", "RETUNE p1 {at} A4.1 B4.1") == "OK"
    expect send("tuner", "RETUNE p1 {at} ALL") == "OK"
    expect send("tuner", "RETUNE p1 {at}") == "ERR bad_arguments"
    expect send("tuner", "RETUNE p2 {at} ALL") == "ERR unknown_piano"
    expect send("tuner", "RETUNE p1 {at} A4.1 A4.2") == "ERR unlisted_string"
    expect send("tuner", "RETUNE p1 9999-01-01T00:00:00Z ALL") == "ERR future_time"
  })
}

test "ALL stands alone, but a string may be named twice" {
  with_server(() => {
    list_piano("A4:2 A5:1")
    expect send("tuner", "RETUNE p1 {new_year} ALL A4.1") == "ERR bad_string"
    expect send("tuner", "RETUNE p1 {new_year} A4.2 A4.2") == "OK"
  })
}

test "when a rig and two tuners report at once, the times decide and not the order" {
  with_server(() => {
    list_piano("A4:1")
    replies = send_at_once([
      "RETUNE p1 {morning(2)} ALL",
      "STRIKE p1 A4.1 {morning(1)} {a4_peaks}",
      "RETUNE p1 {morning(0)} A4.1",
    ])
    expect replies == ["OK", "OK {a4_fit}", "OK"]
    expect send("inspector", "REPORT p1").ends_with("\nunmeasured A4.1")
  })
}

test "whatever fails, a retuning is recorded for all of its strings or for none" {
  with_server(() => {
    list_piano(small.sections)
    small.sweep(0, _ => 0.0)
    reply = simulate(() => send("rig", "RETUNE p1 {morning(1)} ALL"))
    sign_in(["checker"])
    report = send("checker", "REPORT p1")
    expect report.contains(" unmeasured=6 ")
      or (report.contains(" unmeasured=0 ") and reply != "OK")
  })
}
