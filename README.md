# Listening to New Pianos
A TCP server that collects the overtones that a test rig hears from each string of a new piano. It fits each string's stiffness, discards stray peaks and predicts how related notes will beat. The inspector gets the rough intervals, the strings that slip faster than their neighbors, and a verdict. The tuner gets a work list.

## Running it

    stet build
    TOKENS=rig:0123456789abcdef tmp/main --listen 127.0.0.1:7440

`TOKENS` is a list of `name:token` pairs with commas between them. Outside a demonstration, make each token from 16 random bytes. The connection isn't encrypted, so keep it on a network that you trust. Data is saved in the folder that `DATA` names, which is `data` by default.

In this bash session, a four-string piano sinks by 4 cents overnight, and its A4 by 10:

    exec 3<> /dev/tcp/127.0.0.1/7440
    cat >&3 << END
    AUTH 0123456789abcdef
    PIANO demo D4:3 A4:1
    STRIKE demo D4.1 2027-01-04T08:00:00Z 293.66 587.68 882.39 1178.16
    STRIKE demo D4.2 2027-01-04T08:00:10Z 293.66 587.68 882.39 1178.16
    STRIKE demo D4.3 2027-01-04T08:00:20Z 293.66 587.68 882.39 1178.16
    STRIKE demo A4.1 2027-01-04T08:00:30Z 440.00 880.92 1323.69 1769.21
    STRIKE demo D4.1 2027-01-05T08:00:00Z 292.98 586.32 880.35 1175.44
    STRIKE demo D4.2 2027-01-05T08:00:10Z 292.98 586.32 880.35 1175.44
    STRIKE demo D4.3 2027-01-05T08:00:20Z 292.98 586.32 880.35 1175.44
    STRIKE demo A4.1 2027-01-05T08:00:30Z 60 437.47 875.85 1100 1316.07 1759.02
    REPORT demo
    END
    head -n 17 <&3 | tail -n 8

It prints the replies to the last strike and to the report:

    OK usable hz=437.47 cents=-9.99 stiffness=0.00069910 partials=4 strays=2
    OK lines=6
    verdict failed slipping=1 rough=1 unmeasured=0 unjudged=3 unchecked=0
    slipping A4.1 fell=9.99 neighbors_fell=4.01 days=1.0
    rough fifth 3:2 D4.1 A4.1 beats=-4.50 expected=-0.99 cents=-6.92
    unjudged D4.1
    unjudged D4.2
    unjudged D4.3

## The protocol
A request is one line of words, and its reply begins with `OK` or `ERR`. A listing is `OK lines=N`, followed by that many lines.

| Request | What it does |
|-|-|
| `AUTH token` | Signs in. It has to be the first line. |
| `PIANO serial section…` | Lists a piano's strings. Each section is a run of notes and how many strings each has, so a usual grand is `A0-E1:1 F1-A#2:2 B2-C8:3`. |
| `STRIKE serial string time hz…` | Records one string's peaks, in any order. The reply is `OK usable` and the fit, or `OK unusable` if the string should be struck again. |
| `WITHDRAW serial string time` | Sets a wrong strike aside for good, so that `REPORT`, `WORK` and `BEATS` answer as if it had never been sent. A string's newest strike by time, usable or not, gets `ERR newest_strike`, so strike it again first. |
| `RETUNE serial time string…` | Records when the tuner finished with those strings, or with `ALL`. |
| `REPORT serial` | Lists the verdict, and then everything that keeps the piano from passing. |
| `WORK serial` | Lists the strings to repair, the strings to move and how far, and the intervals that tuning can't cure. It stores nothing. |
| `BEATS serial` | Lists every interval, including the smooth ones. |
| `HISTORY serial string` | Lists a string's strikes, with their peaks and fits, and how far it fell before each. A withdrawn one's line ends in ` withdrawn`. It stores nothing. |

Notes run from `C0` to `B8`, with sharps and no flats. `F#3.2` is the second string of F#3, and a note has up to four. Times are in RFC 3339. A cent is a hundredth of a semitone.

A write is on disk before its `OK`, and any request can safely be sent twice. So after `ERR try_again` or a lost reply, send it again. A strike that's sent again gets its first reply, even if an earlier release stored it and this one would fit it differently. So does a withdrawn one, which stays withdrawn. The server closes the connection after `ERR not_signed_in`, `ERR unknown_command` and `ERR line_too_long`. src/rejection.stet lists the other errors, and NOTES.md has the limits.

## Reading a report
A piano has `failed` if anything is slipping or rough. Otherwise it's `incomplete` if any other line follows the verdict, and has `passed` if none does. Only a string's strikes since its latest retuning count, and not those that were withdrawn. **Strings are compared only by strikes within an hour of each other,** so after a retuning, sweep the whole piano on two more days. Only falls up to a string's latest strike count, so **a string that's pulled up with no `RETUNE` loses its slip.**

The whole piano moves within that hour too, so it's allowed a cent for every 3 minutes between two strings' strikes. A difference that's over its tolerance, but that this could explain, neither blames a string nor clears it. In a usual grand's sweep at 10 seconds a string, that seldom matters, though a run of notes that falls by up to 4.22 cents may be left unjudged. It matters more for a slow rig, or a string that's struck again much later. A difference that's within its tolerance is always cleared, so **the piano's movement can hide a fault in a string that's struck long after the others.**

| Line | Meaning |
|-|-|
| `slipping` | Between its latest strike and one at least 12 hours earlier, the string fell over 2 cents further than the median of either circle of its neighbors. Beside most of that circle, the difference is both over 2 cents and more than the piano could have moved between its strikes and theirs. |
| `rough` | The interval is further from equal temperament than the table below allows, at the partials that beat, and than the piano could have moved between the strikes. The line names its worst two strings. `beats` and `expected` are per second, and negative if the interval is narrow. |
| `unmeasured` | The string has no strike that counts, or its latest was unusable. |
| `unjudged` | The string doesn't yet have two such strikes in common with three neighbors, or it fell too far beside either circle but the whole piano's movement could explain that. |
| `unchecked` | One of the interval's strings is unmeasured, or their latest strikes are over an hour apart, or the whole piano's movement could explain its error. |

A string's neighbors are the strings of other notes, within an octave, that were struck at both times. The narrow circle is the nearest 12. The wide circle has the lowest-numbered one from each of the nearest 12 notes. Of two equally near notes the lower comes first, and a circle of fewer than three says nothing. A `slipping` line gives the narrow circle's worst span and median if that circle shows a slip, and otherwise the wide one's.

So **a run of up to six loose notes is found, and a longer one may be taken for a section that the weather moved.** So may a shorter one, if fewer than six other notes within an octave were struck with it.

| Interval | Partials | Lower note | Tolerance in cents |
|-|-|-|-|
| unison | 1:1 | any | 2 |
| unison | 6:6 | up to B2 | 2 |
| major third | 5:4 | F2 to C4 | 6 |
| fourth | 4:3 | C3 to B4 | 4 |
| fifth | 3:2 | C2 to B4 | 4 |
| octave | 6:3 | up to B2 | 6 |
| octave | 4:2 | C3 to E4 | 4 |
| octave | 2:1 | from F4 | 6 |

A string with stiffness B has partials in proportion to n·√(1 + Bn²). A strike is usable if its peaks fit such a series within 200 cents of the note. That takes 6 of the first 10 partials below C3, 4 of the first 6 below C6, and 3 of the first 4 from there up. They also have to outnumber the strays among them, apart from their own phantoms.

## What a strike can't settle
The fit sets aside mains hum, a microphone's distortion at whole multiples of the fundamental, and phantoms, which a string makes at the sums of its partials. A strike of the key an octave or a twelfth below is unusable. NOTES.md has the exact rules. But the peaks don't always say what made them, and these strikes get `OK usable` with no warning:

- **The octave below is taken for the string if its odd partials aren't heard.** It takes two of them to give it away, and about half as many as its even ones. So a rig that strikes that key and hears little but its even partials can pass a string that never sounded.
- **Phantoms within 3 cents of the partials can pass for them,** or within 1.5 cents from C6 up. The string then seems limper than it is, and its partials can be a few cents out. It takes two phantoms that are further off to tell them apart, and with few partials heard, strings below about C5 may have none. Sums that only carry on above a series that's too short can also complete it.
- **Below C6, distortion can be taken for a very limp string,** if too few of the string's own partials are heard.
- **Hum that has only every second harmonic, or every third and so on, can be taken for a limp string** at that pitch. One harmonic in between gives it away.
- **Two chance strays can still, rarely, replace a treble string's measurement,** if they line up with one of its partials. The string may then be called slipping.

The remedy for a wrong measurement is `WITHDRAW`. Strike the string again, and then withdraw the wrong strike.

The doubt can go the other way too. Two strays that land on the odd partials of the octave below can make a good strike unusable. So can hum, beside a string that's at one of its harmonics and has too few partials to stretch by over 4 cents.

## Reading a history
A new string stretches, and then settles, and its history shows whether it's still going down. After the session above, `HISTORY demo A4.1` ends with:

    2027-01-05T08:00:30.000Z usable hz=437.47 cents=-9.99 stiffness=0.00069910 partials=4 strays=2 fell=9.99 days=1.0 peaks=60,437.47,875.85,1100,1316.07,1759.02

`fell` and `days` compare a strike with the string's latest usable one that's at least 12 hours earlier, so a second strike in one sweep is compared with the day before. `fell` is the earlier strike's `cents` less this one's, and is negative if the string rose. `days` is the time between the two. An unusable or withdrawn strike has neither word, and no strike is compared with it. Nor does a strike have them if there's none to measure from.

**A fall includes whatever the whole piano did, so only `REPORT` can call a string slipping.** Here the other strings fell 4.01 cents too.

**No fall is shown across a retuning,** so a string's falls begin again with a strike at least 12 hours after its first usable one since. Falls from before a retuning are still shown, with one exception. Earlier versions of the server kept only a string's latest retuning, so no fall is measured from a strike up to the last one that they recorded.

## The tuner's round
After the session above, `WORK demo` gives:

    OK lines=3
    work repair=1 move=1 stuck=0 unchecked=0
    repair A4.1
    move A4.1 cents=6.92

1. **Ask once,** after a full sweep, and keep the list. A retuned string has no measurement, so a list that's asked for halfway leaves it out, and may differ for the others.
2. **Repair** each `repair` string, which is one that `REPORT` calls slipping. Tuning won't cure a loose pin.
3. **Make every move.** Raise each `move` string by that many cents, or lower it if they're negative. The moves only work together, so making some of them can leave more intervals rough.
4. **Send `RETUNE`,** naming every string that was repaired or moved, as in `RETUNE demo 2027-01-05T12:00:00Z A4.1`.
5. **Sweep again,** the whole piano, on two more days.

**A move is from where the string stands,** as its latest strike found it, and not from a pitch table. So if a repair changes a string's pitch, bring it back first.

A pair is two strings of one interval that are both measured, and whose latest strikes are within an hour. The moves meet two goals. They bring each rough pair within half its tolerance, which leaves room for the tuner's hand, unless its interval is listed as in `stuck unison 6:6 A2 A2`. And they leave every other pair within half its tolerance, or no further out than it is. An interval is stuck if no moves could cure it along with the earlier ones that aren't, while the other pairs keep to the second goal. A string with no pairs never moves.

**Unchecked intervals aren't protected:** a move can spoil two strings that couldn't be compared. `unchecked` counts those intervals as `REPORT` does, and warns that the list may be partial. An interval that's rough counts as rough, even if one of its strings couldn't be compared, so look at the report's `unmeasured` too. An error that the piano's movement could explain gets no worse, but needn't be cured, so a quicker sweep may find it rough.

No move can be left out, but **the list isn't always the shortest possible.** It keeps the most trusted strings still, in the order that NOTES.md gives, even if moving one of those would spare several others.

## What's proved
**The proofs take each strike's fit on trust.** Its pitch, its stiffness and whether it's usable are only tested, so a wrong fit can get a sound string blamed. "What a strike can't settle" has the known cases.

Given those fits, the spec's three rules are proved, from the stored strikes and retunings to the report.

1. **No string is listed as slipping if the whole piano moves as one, at up to 10 cents an hour.** Each reading may be a quarter of a cent out, and between strikes that are over an hour apart, the piano may move any amount. A piano that moves faster while it's being struck can still get a string blamed. Nor is a string listed if it kept pace with every other, to within 2 cents, or a cent for every 3 minutes between their strikes if that's more. That drift doesn't make an interval rough is only tested.
2. **No fall is measured across a retuning.** A slipping string's fall is the difference between its newest strike and one at least 12 hours earlier. Both come after its latest retuning, and its neighbors' strikes come after theirs. `RETUNE` changes only the strings that it names, and the retuning with the latest time counts.
3. **A piano can't pass while a string on its list is unmeasured.** It's listed as `unmeasured` exactly when it has no strike since its retuning, or its newest is unusable.

These are proved of a report too:
- **A string that slips alone is found.** A string is `slipping` or `unjudged` exactly when "Reading a report" says so, and `neighbors_fell` is the median of its circle's falls. So one that falls too far beside all of its neighbors is listed, if three were struck with it both times. That the line shows its worst span is only tested.
- **Up to six adjacent notes can't vouch for each other.** A string isn't cleared if it fell over 2 cents further than all of its neighbors outside such a run, and six of those notes were struck with it both times. It's `slipping` if the piano's movement can't explain any of those differences.
- **No interval is missed.** Every two strings that the table of intervals covers are looked at. An interval is `rough` exactly when one of its pairs is, and smooth only if all of them were compared and are within its tolerance.
- **A withdrawn strike counts for nothing,** for its own string or as a neighbor's. Withdrawing leaves every string's newest strike as it was, and so doesn't change which strings are unmeasured. That it changes no interval is only tested.
- **The verdict follows from the lists.** A piano passes exactly when every string holds and every interval is smooth, and fails exactly when something is slipping or rough.
- **The reply is that report,** for the piano that was asked about. It begins with the verdict, names every string that's slipping, unmeasured or unjudged, and calls no other slipping.

Of a work list:
- **Its moves cure every rough pair whose interval isn't stuck, and make no other pair rough.** They meet both goals in "The tuner's round". That's on paper, by adding the moves to each pair's error. That really moving a string changes its errors by that much is only tested.
- **No move is needless.** Moving only some of the listed strings, by any amounts, can't meet the goals. So a piano with no rough interval gets no moves, and nor does a string with no pairs. A stuck interval is rough, and no moves that meet the goals could cure it too. Which of two clashing intervals is stuck, the order of trust, and that a move is halfway through its range are only tested.
- **`WORK` stores nothing, and its reply is that list,** for the piano that was asked about. It has a line for each move, and a `repair` line for each string that `REPORT` calls slipping.

Of a history:
- **Its falls are worked out exactly, and none spans a recorded retuning.** They come from the stored strikes of the string that was asked about, as "Reading a history" says, and none is left out for another reason. That the reply's lines show those strikes and falls is only tested.
- **`HISTORY` stores nothing.**

Of the stored data:
- **Writes store what was asked for.** A list, a strike, a withdrawal or a retuning only succeeds once the store has confirmed it, and a repeat changes nothing. The store refuses one exactly when it names an unknown piano, string or strike, conflicts with an earlier one, is dated over 5 minutes ahead and isn't a stored strike, is a string's 401st strike or withdraws its newest. That a refused or failed write gets `ERR`, and that no other good request is refused, are only tested.
- **A strike's reply is made from the stored strike,** so a repeat's comes from the fit that it first got. The reply's wording is only tested.
- **No request can change a list, remove a strike or a retuning, or move a string's latest retuning back.** A strike only changes by being withdrawn, which can't be undone, and a string's newest never is.
- **A connection can't reach the store until its token is accepted.**

The proofs trust Stet's store and its check of tokens, and say nothing of a request that panics. The rest is only tested, on simulated pianos and not on a real rig's data. That includes:
- **How beats are worked out:** the table of intervals, the arithmetic, and that two measured strings are always compared if they were struck within an hour. Reports and work lists both rest on that.
- **Reading requests and writing replies,** beyond what's said above. That covers the order of the lines, their numbers (except a move's), every line about an interval, and the wording of the reply to `STRIKE`, `BEATS` or `HISTORY`.
- **That confirmed writes survive** crashes and power failures.

test/factory.py runs whole pianos through the built server, test/tuner.py checks and times its largest work lists, and slow/largest.py times it at its limits.
