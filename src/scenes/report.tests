// Tests of REPORT.
import server/scenarios
import ../workshop { morning }
import ./reading { clean_report, listed_as }
import ./rig { Piano, grand, list_piano, small }
import ./server { cut_power_and_restart, send, with_server }

with scenarios

test "a loose string fails a sinking piano, which passes once it's retuned and seen to hold" {
  with_server(() => {
    list_piano(small.sections)
    small.sweep(0, _ => 0.0)
    small.sweep(1, name => if name == "A4.2" { -15.0 } else { -10.0 })
    expect send("inspector", "REPORT p1") == """
      OK lines=3
      verdict failed slipping=1 rough=1 unmeasured=0 unjudged=0 unchecked=0
      slipping A4.2 fell=15.00 neighbors_fell=10.00 days=1.0
      rough unison 1:1 A4.1 A4.2 beats=-1.26 expected=0.00 cents=-5.00
      """

    expect send("tuner", "RETUNE p1 {morning(1) + 3h} A4.2") == "OK"
    expect send("inspector", "REPORT p1") == """
      OK lines=3
      verdict incomplete slipping=0 rough=0 unmeasured=1 unjudged=0 unchecked=1
      unmeasured A4.2
      unchecked unison 1:1 A4 A4
      """

    small.sweep(2, _ => -11.0)
    expect send("inspector", "REPORT p1").ends_with("unjudged=1 unchecked=0\nunjudged A4.2")
    small.sweep(3, _ => -25.0)
    cut_power_and_restart()
    expect send("after", "REPORT p1") == clean_report
  })
}

test "a report counts and lists every kind of finding at once" {
  with_server(() => {
    list_piano("{small.sections} A#4:1 B4-C5:2")
    small.sweep(0, _ => 0.0)
    expect send("tuner", "RETUNE p1 {morning(0) + 1h} G4.1 A4.1") == "OK"
    small.sweep(1, name => if name is "G4.1" | "A4.2" { -5.0 } else { 0.0 })
    expect send("inspector", "REPORT p1") == """
      OK lines=16
      verdict failed slipping=1 rough=2 unmeasured=5 unjudged=4 unchecked=3
      slipping A4.2 fell=5.00 neighbors_fell=0.00 days=1.0
      rough unison 1:1 G4.1 G4.2 beats=1.13 expected=0.00 cents=5.00
      rough unison 1:1 A4.1 A4.2 beats=-1.27 expected=0.00 cents=-5.00
      unmeasured A#4.1
      unmeasured B4.1
      unmeasured B4.2
      unmeasured C5.1
      unmeasured C5.2
      unjudged G4.1
      unjudged G#4.1
      unjudged G#4.2
      unjudged A4.1
      unchecked fourth 4:3 G4 C5
      unchecked unison 1:1 B4 B4
      unchecked unison 1:1 C5 C5
      """
  })
}

// Runs of notes that fall together

test "three loose notes fail a grand" {
  with_server(() => {
    grand.let_fall("C6-D6:3", 4.0)
    expect send("inspector", "REPORT p1").lines()[1..3] == [
      "verdict failed slipping=9 rough=0 unmeasured=0 unjudged=0 unchecked=0",
      "slipping C6.1 fell=4.00 neighbors_fell=0.00 days=1.0",
    ]
  })
}

test "a slow rig leaves three loose notes unjudged" {
  with_server(() => {
    Piano { ..grand, pace: 60s }.let_fall("C6-D6:3", 4.0)
    report = send("inspector", "REPORT p1")
    expect report.lines()[1].starts_with("verdict incomplete ")
    expect listed_as("unjudged", report) == workshop.strings("C6-D6:3")
  })
}

test "a run of six notes is found, even at the end of the keyboard" {
  run = each("C6-F6:3", "G7-C8:3")
  with_server(() => {
    grand.let_fall(run, 5.0)
    expect listed_as("slipping", send("inspector", "REPORT p1")) == workshop.strings(run)
  })
}

test "a grand passes if a run falls just two cents, or is seven notes or more" {
  (run, cents) = each(("C6-D6:3", 2.0), ("C6-F#6:3", 5.0), ("B2-C8:3", 3.0))
  with_server(() => {
    grand.let_fall(run, cents)
    expect send("inspector", "REPORT p1") == clean_report
  })
}

test "no string is blamed or doubted when the bass falls as one" {
  with_server(() => {
    grand.let_fall("A0-E1:1 F1-A#2:2", 3.0)
    report = send("inspector", "REPORT p1")
    expect report.contains(" slipping=0 ") and report.contains(" unmeasured=0 unjudged=0 ")
  })
}
