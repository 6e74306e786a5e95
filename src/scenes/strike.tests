// Tests of how STRIKE records a strike. sounds.tests has what it makes of the peaks, and what
// becomes of a strike that an earlier release fitted differently.
import server/scenarios { move_clock }
import ./rig { a4_fit, a4_peaks, list_piano, new_year }
import ./server { cut_power_and_restart, send, sign_in, with_server }

with scenarios

test "strikes are fitted, and are kept once each in the order of their times" {
  with_server(() => {
    list_piano("A0-C8:1")
    for at in ["2027-02-02T08:00:00Z", "2027-02-02T09:00:00+01:00"] {
      expect send("rig", "STRIKE p1 A4.1 {at} {a4_peaks}") == "OK {a4_fit}"
    }

    expect send("rig", "STRIKE p1 A4.1 2027-02-02T08:00:00Z 441") == "ERR conflict"
    expect send("rig", "STRIKE p1 A4.1 2027-02-01T08:00:00Z") == "OK unusable"
    expect send("inspector", "HISTORY p1 A4.1") == """
      OK lines=2
      2027-02-01T08:00:00.000Z unusable peaks=
      2027-02-02T08:00:00.000Z {a4_fit} peaks=60,440,880.923,1323.688,1769.209
      """
  })
}

test "peaks are kept as they were sent, and a repeat has the same numbers in the same order" {
  with_server(() => {
    list_piano("A4:2 A5:1")
    request = "STRIKE p1 A4.1 {new_year}"
    expect send("rig", "{request} 440 440 880.923 1323.688 1769.209") == "OK {a4_fit}"
    expect send("rig", "{request} 440.00 440.0 880.923 1323.688 1769.209") == "OK {a4_fit}"
    expect send("rig", "{request} 880.923 440 440 1323.688 1769.209") == "ERR conflict"
    expect send("inspector", "HISTORY p1 A4.1")
      == "OK lines=1\n2026-01-01T08:00:00.000Z {a4_fit} peaks=440,440,880.923,1323.688,1769.209"
  })
}

test "a peak is from 1 to 100,000 Hz" {
  with_server(() => {
    list_piano("A4:1")
    request = "STRIKE p1 A4.1 {new_year}"
    expect send("rig", "{request} 1 440 880.923 1323.688 1769.209 100000")
      == "OK usable hz=440.00 cents=0.00 stiffness=0.00069995 partials=4 strays=2"
    for peak in ["0.99", "100000.01"] { expect send("rig", "{request} {peak}") == "ERR bad_peak" }
  })
}

test "a bad strike is refused, and isn't recorded" {
  with_server(() => {
    list_piano("A0-C8:1")
    at = "2027-02-01T08:00:00Z"
    expect send("rig", "STRIKE p1 A4.1") == "ERR bad_arguments"
    expect send("rig", "STRIKE p2 A4.1 {at} 440") == "ERR unknown_piano"
    expect send("rig", "STRIKE p1 A4 {at} 440") == "ERR bad_string"
    expect send("rig", "STRIKE p1 A4.2 {at} 440") == "ERR unlisted_string"
    expect send("rig", "STRIKE p1 A4.1 monday 440") == "ERR bad_time"
    expect send("rig", "STRIKE p1 A4.1 2027-03-01T09:10:00Z 440") == "ERR future_time"
    expect send("rig", "STRIKE p1 A4.1 {at}{" 440".repeat(65)}") == "ERR too_many_peaks"
    for peak in ["0", "-440", "1e9", "nan", "inf", "loud"] {
      expect send("rig", "STRIKE p1 A4.1 {at} {peak}") == "ERR bad_peak"
    }

    expect send("rig", "HISTORY p1 A4.1") == "OK lines=0"
  })
}

test "a repeated strike gets its first reply after the server's clock is put back" {
  with_server(() => {
    list_piano("A4:1")
    request = "STRIKE p1 A4.1 2027-03-01T09:00:00Z {a4_peaks}"
    expect send("rig", request) == "OK {a4_fit}"
    move_clock(-1h)
    expect send("rig", request) == "OK {a4_fit}"
    expect send("rig", "{request} 5000") == "ERR future_time"
  })
}

test "whatever fails, a confirmed strike is kept, and a retry doesn't add a second" {
  with_server(() => {
    list_piano("A0-C8:1")
    request = "STRIKE p1 A4.1 2027-02-01T08:00:00Z {a4_peaks}"
    reply = simulate(() => send("rig", request))
    sign_in(["checker", "retry"])
    if reply == "OK {a4_fit}" {
      expect send("checker", "HISTORY p1 A4.1").starts_with("OK lines=1\n")
    }

    expect send("retry", request) == "OK {a4_fit}"
    cut_power_and_restart()
    expect send("after", "HISTORY p1 A4.1").starts_with("OK lines=1\n")
  })
}
