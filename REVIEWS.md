# Reviews
Bugs 2 to 6 below have since been fixed. Bug 1 is an accepted limit, which README.md gives.

## 2027-01-08, at f5a3f76
Three bugs, each seen on the built server. The first two are rare, but fail a sound piano.

### Bugs, worst first
**1. Two strays can replace a treble string's measurement, and get it called slipping.**

    PIANO b A#7:3 B7:1
    STRIKE b B7.1 2026-01-01T08:00:00Z 4022.96 8219.58 12749.69 8425.25 17205.4
    STRIKE b B7.1 2026-01-02T08:00:00Z 4022.96 8219.58 12749.69

Strike the three strings of A#7 at both times too, at a steady pitch.

- Right: the first strike is `cents=31.26`, as the second is, or it's unusable. By rule 5 in NOTES.md, strays don't change a measurement. These two are 43 and 54 cents from the string's nearest partials, and either one alone is discarded.
- Seen: `OK usable hz=4190.19 cents=101.73 stiffness=0.00359790 partials=3 strays=2`. `REPORT` then fails the piano with `slipping B7.1 fell=70.47 neighbors_fell=0.00 days=1.0`, and `WORK` says `repair B7.1`, for a string that never moved.
- Likewise, F7 with `2816.19 5765.39 8973.2` is at 13.72 cents, and adding `5842.99 12344.94` makes it 51.85. With five random strays, 5 of 40,000 treble strikes were over 2 cents out. With up to three, none of 120,000 was.

**2. Hum that lacks a harmonic can be measured as a string.**

    PIANO h G3:1 B3:1
    STRIKE h B3.1 2026-01-01T08:00:00Z 119.96 239.89 479.85 599.68 719.85 959.74
    STRIKE h G3.1 2026-01-01T08:00:00Z 99.98 199.95 399.95 499.9 599.95 800.02

- Right: `OK unusable` for both, so that the rig strikes again. No string sounded. Every peak is within a cent of a multiple of 120 Hz, or of 100 Hz, and NOTES.md says that such a series is hum and is discarded.
- Seen: `OK usable hz=239.91 cents=-50.03 …` and `OK usable hz=199.96 cents=34.62 …`. As B3.1's strike in a sound grand's second sweep, the first gives `verdict failed slipping=1 rough=9`, and `WORK` says to repair that string, raise it by 52.17 cents and move five others.
- 5 of 40,000 random strikes of hum and rattles alone were usable.

**3. After an upgrade, a repeated strike's reply can contradict what's stored.** Send these to a build of a9e5ddb, and then send the strike again to today's build, on the same data:

    PIANO p A#1:1
    STRIKE p A#1.1 2026-01-01T08:00:00Z 59.99 119.99 179.99 240 300.03 360.06

- Right: the first reply again, `OK usable hz=59.99 cents=50.40 …`. NOTES.md says that a strike keeps the fit that it got on arrival, and README.md that a withdrawn one gets its first reply.
- Seen: `OK unusable`, withdrawn or not. Until it's withdrawn, `HISTORY` still shows it as usable, and `REPORT` counts the string as measured. This only touches strikes that two versions fit differently, so mending bugs 1 and 2 will add more.

### Known gaps, for the owner to decide
README.md or NOTES.md names each of these, and the owner has already accepted several. Each was tried, on a whole grand unless it says otherwise.

A faulty piano passes:
- C6 falls 3 cents, which fails the piano. It passes if C6 is pulled up with no `RETUNE`, or if every other string is retuned and swept twice. It also passes if the three strikes from before the fall are withdrawn after a third sweep, which a rig's token may do.
- A0.1 slips 5 cents on a piano that's rising 4 cents an hour, and passes once it's struck again 58 minutes later.
- Seven notes, C6 to F#6, fall 3 cents together. Or six notes of a list of eight fall 4 cents.
- The whole piano is 100 cents flat.

A sound string is blamed, or mismeasured:
- The piano falls 30 cents an hour, and F#1.1 is struck again at 58 minutes: `slipping F#1.1 fell=29.00`.
- Everything up to B2 falls 3 cents, and A#2 misses that sweep: B2's strings are slipping.
- The rig once hits C#4 for C4.1: `slipping C4.1 fell=100.13`.
- A lone B4 is heard with 4 partials, and another string of its key with 8. The other is measured, 10.62 cents away, with no warning.

The inspector or the tuner is held up, or misled:
- A string that has had 400 strikes and is then retuned is `unmeasured` for good, so its piano needs a new serial.
- A sweep at 2 minutes a string leaves 57 intervals unchecked.
- A4's three strings are struck 50 minutes apart, with the first 30 cents flat. `WORK` says `unchecked=0`, though the first and third were never compared.
- Four daily strikes and then a retuning, all stored by the previous release, show no falls in `HISTORY`.

### Tried, with nothing wrong
- 250 random pianos against a model written from README.md, with shuffled and repeated requests, retunings, withdrawals, and times at the edges of 1 and 12 hours. It checked which strings `REPORT` lists, each interval's sound in `BEATS`, each `fell` in `HISTORY`, and that `WORK`'s moves meet both goals. None of those pianos had a stuck interval. `BEATS` sometimes writes a zero as `-0.00`, which is harmless.
- 600,000 simulated strikes, which found bugs 1 and 2. No pitch was over 2 cents out with a single stray, phantoms, hum beside a string, or a nearby treble key still ringing. No string that was over 200 cents out was usable.
- Odd times, numbers and serials, lines at the limit or cut short, pipelining, bad tokens, and 900 idle strangers.
- Eight kills and shutdowns while 12 rigs wrote, which lost none of 11,656 confirmed strikes. A second server on the same data, and a journal that's cut short, are both refused. Data behind a link opens.
- slow/largest.py passes, with `REPORT` in 1.0 s and the worst `WORK` in 1.8 s.

## 2027-01-08, at d6635d9
Three more bugs, each seen on the built server, and all in the fit. The review above judged fits by their pitch, so this one looked at their stiffness, and at strays that follow a pattern. The code hasn't changed, so bugs 1 to 3 are still open. The grand here has test/factory.py's tuning and stiffness, no noise, and two sweeps at 10 seconds a string. It passes until a strike is replaced as below.

### Bugs, worst first
**4. Phantoms at the sums of the first partial and each other one are measured in the string's place.**

    PIANO z E5:1
    STRIKE z E5.1 2026-01-01T08:00:00Z 660.18 1323.04 1991.26 2667.47 3354.24 1983.22 2651.44 3327.65 4014.42

- Right: `cents=2.42 stiffness=0.00135953`, as the first five peaks give alone. The other four are 660.18 plus each of the second to the fifth, and are 7 to 17 cents from the nearest partials. NOTES.md says that a series made of the sums of another's partials is phantoms, and the other is measured. Rule 5 rules this out too.
- Seen: `OK usable hz=659.89 cents=1.66 stiffness=0.00074950 partials=6 strays=3`. In the grand's second sweep, that fails it with `rough fourth 4:3 B4.1 E5.1 … cents=-5.56`, and `WORK` says to raise E5's three sound strings by 1.88 to 3.64 cents.
- It isn't rare if a rig hears these sums. Of 10,000 such strikes from C3 to B5, with five partials, 0.15 cents of noise and at least two sums over 4 cents from any partial, 6,446 had a low partial over 2 cents out, and 3,552 were unusable. With 12 partials, it was 97 and 7,465.

**5. The key an octave below is taken for the string if one of its odd partials is missing, so a piano can pass with a string that never sounded.**

    PIANO z E5:1
    STRIKE z E5.1 2026-01-01T08:00:00Z 329.66 659.77 1323.12 1657.25 1993.59 2332.59 2674.67

- Right: `OK unusable`, as it is with 990.78 added. These are E4's first eight partials without the third, and they include its fundamental. NOTES.md says that a strike is unusable if it sounds like the octave below.
- Seen: `OK usable hz=659.77 cents=1.35 stiffness=0.00181342 partials=4 strays=3`. As E5.1's strike in both sweeps, it gives `verdict passed`, against rule 3. The same from D#4, in the second sweep alone, gives `slipping E5.1 fell=101.31`.
- It takes a rig that strikes the wrong key, and hears up to the eighth partial without the third, fifth or seventh. In the treble, up to the sixth will do too. Of 6,808 such strikes with 4 to 16 partials and any one missing, 224 were usable.

**6. A treble string's stiffness is replaced by that of a microphone's distortion,** which adds peaks at whole multiples of the fundamental.

    PIANO z C7:1
    STRIKE z C7.1 2026-01-01T08:00:00Z 2109.41 4273.04 6541.38 4219.02 6328.73

- Right: `stiffness=0.00863194`, as the first three peaks give alone, or unusable, by rule 5. The last two are 22 and 57 cents from the nearest partials, and either one alone is discarded.
- Seen: `OK usable hz=2109.43 cents=13.53 stiffness=0.00001903 partials=3 strays=2`. The grand fails with `rough octave 2:1 C7.1 C8.1 beats=56.40 …`, and `WORK` says `stuck octave 2:1 C7 C8`, so that tuning can't cure it.
- This is like bug 1, but the pitch is right and it needs no luck. It took 1,684 of 10,000 strikes from C6 to C7 with three partials, those two multiples and 0.15 cents of noise. With four partials and three multiples, it took none.

### Known gaps, for the owner to decide
- Phantoms that are too near the partials to be told apart: A3 with `219.90 439.97 660.36 881.24 659.88 879.94 1100.33` gets a fifth of its real stiffness, with no warning. The grand still passed.
- An unchecked interval isn't protected. With A4 and A5 both 8 cents flat of D4, and A5 struck 67 minutes later, `WORK` raises A4 alone by 9.30 cents, which spoils their octave. It does say `unchecked=1`.

### Tried, with nothing wrong
- 300 random pianos against a separate model of `WORK` and of `slipping` lines. 168 had stuck intervals. Every move, every stuck interval and each slip's worst span matched. After the strings were really moved and swept twice, only stuck intervals were rough.
- 460 grands with one to three strings of one note out of tune. `WORK` moved just those strings.
- 20,000 strikes each of: missing partials, one displaced partial, aliased peaks, too stiff a string, and the whole series of a key 5 to 36 semitones away. None was mismeasured. Split peaks had 7 over 2 cents out, much as in bug 1. A related key still ringing had 5, and those that were looked at had the octave above's peaks beside the string's own.
- 2,000 grands with similar serials, or 1.4 million strikes, from 48 rigs, in 110 MB of memory. After a kill, 200 inspectors at once got the same replies as before.
- Flipped bits in a table file give `ERR try_again`, and never a wrong report. A missing or shortened table file, a missing journal and a return to the previous release are all refused at the start.
- Writes that fail for a limit on file size get `ERR try_again`, and work again once it's lifted. All 1,035 confirmed strikes were kept, and no others.
- An upgrade from c17b9f0 with retunings before and after it. Times in nanoseconds, with offsets or at a leap second can be withdrawn as `HISTORY` prints them.
