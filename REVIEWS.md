# Reviews

## 2027-01-08, at f5a3f76
Three bugs, each seen on the built server. The first two are rare, but fail a sound piano.

### Bugs, worst first
**1. Two strays can replace a treble string's measurement, and get it called slipping.**

    PIANO b A#7:3 B7:1
    STRIKE b B7.1 2026-01-01T08:00:00Z 4022.96 8219.58 12749.69 8425.25 17205.4
    STRIKE b B7.1 2026-01-02T08:00:00Z 4022.96 8219.58 12749.69

Strike the three strings of A#7 at both times too, at a steady pitch.

- Right: the first strike is `cents=31.26`, as the second is, or it's unusable. By rule 5 in NOTES.md, strays don't change a measurement. These two are 43 and 54 cents from the string's nearest partials, and either one alone is discarded.
- Seen: `OK usable hz=4190.19 cents=101.73 stiffness=0.00359790 partials=3 strays=2`. `REPORT` then fails the piano with `slipping B7.1 fell=70.47 neighbors_fell=0.00 days=1.0`, and `WORK` says `repair B7.1`, for a string that never moved.
- Likewise, F7 with `2816.19 5765.39 8973.2` is at 13.72 cents, and adding `5842.99 12344.94` makes it 51.85. With five random strays, 5 of 40,000 treble strikes were over 2 cents out. With up to three, none of 120,000 was.

**2. Hum that lacks a harmonic can be measured as a string.**

    PIANO h G3:1 B3:1
    STRIKE h B3.1 2026-01-01T08:00:00Z 119.96 239.89 479.85 599.68 719.85 959.74
    STRIKE h G3.1 2026-01-01T08:00:00Z 99.98 199.95 399.95 499.9 599.95 800.02

- Right: `OK unusable` for both, so that the rig strikes again. No string sounded. Every peak is within a cent of a multiple of 120 Hz, or of 100 Hz, and NOTES.md says that such a series is hum and is discarded.
- Seen: `OK usable hz=239.91 cents=-50.03 …` and `OK usable hz=199.96 cents=34.62 …`. As B3.1's strike in a sound grand's second sweep, the first gives `verdict failed slipping=1 rough=9`, and `WORK` says to repair that string, raise it by 52.17 cents and move five others.
- 5 of 40,000 random strikes of hum and rattles alone were usable.

**3. After an upgrade, a repeated strike's reply can contradict what's stored.** Send these to a build of a9e5ddb, and then send the strike again to today's build, on the same data:

    PIANO p A#1:1
    STRIKE p A#1.1 2026-01-01T08:00:00Z 59.99 119.99 179.99 240 300.03 360.06

- Right: the first reply again, `OK usable hz=59.99 cents=50.40 …`. NOTES.md says that a strike keeps the fit that it got on arrival, and README.md that a withdrawn one gets its first reply.
- Seen: `OK unusable`, withdrawn or not. Until it's withdrawn, `HISTORY` still shows it as usable, and `REPORT` counts the string as measured. This only touches strikes that two versions fit differently, so mending bugs 1 and 2 will add more.

### Known gaps, for the owner to decide
README.md or NOTES.md names each of these, and the owner has already accepted several. Each was tried, on a whole grand unless it says otherwise.

A faulty piano passes:
- C6 falls 3 cents, which fails the piano. It passes if C6 is pulled up with no `RETUNE`, or if every other string is retuned and swept twice. It also passes if the three strikes from before the fall are withdrawn after a third sweep, which a rig's token may do.
- A0.1 slips 5 cents on a piano that's rising 4 cents an hour, and passes once it's struck again 58 minutes later.
- Seven notes, C6 to F#6, fall 3 cents together. Or six notes of a list of eight fall 4 cents.
- The whole piano is 100 cents flat.

A sound string is blamed, or mismeasured:
- The piano falls 30 cents an hour, and F#1.1 is struck again at 58 minutes: `slipping F#1.1 fell=29.00`.
- Everything up to B2 falls 3 cents, and A#2 misses that sweep: B2's strings are slipping.
- The rig once hits C#4 for C4.1: `slipping C4.1 fell=100.13`.
- A lone B4 is heard with 4 partials, and another string of its key with 8. The other is measured, 10.62 cents away, with no warning.

The inspector or the tuner is held up, or misled:
- A string that has had 400 strikes and is then retuned is `unmeasured` for good, so its piano needs a new serial.
- A sweep at 2 minutes a string leaves 57 intervals unchecked.
- A4's three strings are struck 50 minutes apart, with the first 30 cents flat. `WORK` says `unchecked=0`, though the first and third were never compared.
- Four daily strikes and then a retuning, all stored by the previous release, show no falls in `HISTORY`.

### Tried, with nothing wrong
- 250 random pianos against a model written from README.md, with shuffled and repeated requests, retunings, withdrawals, and times at the edges of 1 and 12 hours. It checked which strings `REPORT` lists, each interval's sound in `BEATS`, each `fell` in `HISTORY`, and that `WORK`'s moves meet both goals. None of those pianos had a stuck interval. `BEATS` sometimes writes a zero as `-0.00`, which is harmless.
- 600,000 simulated strikes, which found bugs 1 and 2. No pitch was over 2 cents out with a single stray, phantoms, hum beside a string, or a nearby treble key still ringing. No string that was over 200 cents out was usable.
- Odd times, numbers and serials, lines at the limit or cut short, pipelining, bad tokens, and 900 idle strangers.
- Eight kills and shutdowns while 12 rigs wrote, which lost none of 11,656 confirmed strikes. A second server on the same data, and a journal that's cut short, are both refused. Data behind a link opens.
- slow/largest.py passes, with `REPORT` in 1.0 s and the worst `WORK` in 1.8 s.
