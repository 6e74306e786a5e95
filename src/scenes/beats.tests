// Tests of BEATS.
import server/scenarios
import ./demo { run_demo }
import ./rig { a4_peaks, list_piano }
import ./server { send, with_server }

with scenarios

test "the demo's beats have its smooth interval too" {
  with_server(() => {
    _ = run_demo()
    expect send("inspector", "BEATS demo") == """
      OK lines=2
      smooth unison 1:1 D4.1 D4.2 beats=0.00 expected=0.00 cents=0.00
      rough fifth 3:2 D4.1 A4.1 beats=-4.50 expected=-0.99 cents=-6.92
      """
  })
}

test "a piano with one string has no intervals" {
  with_server(() => {
    list_piano("A4:1")
    expect send("inspector", "BEATS p1") == "OK lines=0"
  })
}

test "beats are predicted from the latest strikes, until a string is retuned" {
  with_server(() => {
    list_piano("A4:2")
    _ = send("rig", "STRIKE p1 A4.1 2027-02-01T08:00:00Z {a4_peaks}")
    _ = send("rig", "STRIKE p1 A4.2 2027-02-01T08:02:00Z 441 882.925 1326.696 1773.230")
    _ = send("rig", "STRIKE p1 A4.2 2027-02-01T08:01:00Z {a4_peaks}")
    expect send("inspector", "BEATS p1")
      == "OK lines=1\nrough unison 1:1 A4.1 A4.2 beats=1.00 expected=0.00 cents=3.93"

    expect send("tuner", "RETUNE p1 2027-02-01T08:03:00Z A4.2") == "OK"
    expect send("inspector", "BEATS p1") == "OK lines=1\nunchecked unison 1:1 A4 A4"
    _ = send("rig", "STRIKE p1 A4.2 2027-02-01T08:04:00Z {a4_peaks}")
    expect send("inspector", "BEATS p1")
      == "OK lines=1\nsmooth unison 1:1 A4.1 A4.2 beats=0.00 expected=0.00 cents=0.00"
    expect send("inspector", "BEATS p2") == "ERR unknown_piano"
  })
}
