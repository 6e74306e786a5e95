# Listening to New Pianos
This is a TCP server that checks new pianos before they ship. A test rig strikes every string on several days, and sends the server the frequencies that it hears. The inspector gets a verdict, with the intervals that sound rough and the strings that slip faster than their neighbors. The tuner gets a list of the strings to repair and to move.

This page uses a few words of the trade:
- A **cent** is a hundredth of a semitone.
- A string sounds at several frequencies at once, which are its **partials**. The first is its pitch, and the rest are its overtones. The stiffer the string, the sharper those are, so a simple pitch table misleads.
- Two notes **beat**, or pulse slowly, where a partial of one nearly meets a partial of the other. An interval is **rough** if it beats too differently from how it should.
- A **strike** is one sounding of one string, and its **peaks** are the frequencies that the rig heard. The server **fits** a pitch and a stiffness to them, and discards the other peaks as **strays**.
- A **sweep** is one strike of each of a piano's strings. A piano needs sweeps on two days to pass.

Given each strike's fit, it's proved that a piano that drifts as one gets no string called slipping, that no fall is measured across a retuning, and that a piano can't pass with a string unmeasured. The fit itself and the arithmetic of beats are only tested, and only on simulated pianos. "What's proved, and what's only tested" has the whole list, and the conditions.

## Trying it
Build the server, and start it in a shell of its own. It keeps running there until you press Ctrl-C.

    stet build
    TOKENS=rig:0123456789abcdef tmp/main --listen 127.0.0.1:7440

Once it says that it's listening, open a second shell, which has to be bash. These lines connect, define `ask` to send a request and print its reply, and sign in:

    exec 3<> /dev/tcp/127.0.0.1/7440
    ask() {
      echo "$*" >&3
      read -r reply <&3 && echo "$reply"
      if [[ $reply == "OK lines="* ]]; then head -n "${reply#*=}" <&3; fi
    }
    ask AUTH 0123456789abcdef

Now list a piano with three strings for D4 and one for A4, and sweep it on two mornings. The whole piano sinks by 4 cents overnight, but its A4 sinks by 10. Each reply begins with `OK`.

    ask PIANO demo D4:3 A4:1
    ask STRIKE demo D4.1 2027-01-04T08:00:00Z 293.66 587.68 882.39 1178.16
    ask STRIKE demo D4.2 2027-01-04T08:00:10Z 293.66 587.68 882.39 1178.16
    ask STRIKE demo D4.3 2027-01-04T08:00:20Z 293.66 587.68 882.39 1178.16
    ask STRIKE demo A4.1 2027-01-04T08:00:30Z 440.00 880.92 1323.69 1769.21
    ask STRIKE demo D4.1 2027-01-05T08:00:00Z 292.98 586.32 880.35 1175.44
    ask STRIKE demo D4.2 2027-01-05T08:00:10Z 292.98 586.32 880.35 1175.44
    ask STRIKE demo D4.3 2027-01-05T08:00:20Z 292.98 586.32 880.35 1175.44
    ask STRIKE demo A4.1 2027-01-05T08:00:30Z 60 437.47 875.85 1100 1316.07 1759.02

The last reply shows that the peaks at 60 and 1100 Hz were discarded:

    OK usable hz=437.47 cents=-9.99 stiffness=0.00069910 partials=4 strays=2

The server saves its data in the folder that `DATA` names, which is `data` by default. `TOKENS` is a list of `name:token` pairs with commas between them. Outside a demonstration, make each token from 16 random bytes. The connection isn't encrypted, so keep it on a network that you trust.

## Reading a report
In the second shell, ask for the inspector's report:

    ask REPORT demo

It prints the verdict, and then everything that keeps the piano from passing:

    OK lines=6
    verdict failed slipping=1 rough=1 unmeasured=0 unjudged=3 unchecked=0
    slipping A4.1 fell=9.99 neighbors_fell=4.01 days=1.0
    rough fifth 3:2 D4.1 A4.1 beats=-4.50 expected=-0.99 cents=-6.92
    unjudged D4.1
    unjudged D4.2
    unjudged D4.3

| Line | Meaning |
|-|-|
| `slipping` | The string fell over 2 cents further than its neighbors, which are the strings of other notes within an octave. |
| `rough` | The interval is too far out of tune, by `cents`. The line names the partials that beat, and the worst two strings. `beats` and `expected` are per second, and are negative if the interval is narrow. |
| `unmeasured` | The string has no strike that counts, or its latest was unusable. |
| `unjudged` | It isn't known yet whether the string holds. Here, each D4 string has only one neighbor, and it takes three. |
| `unchecked` | It isn't known yet whether the interval is smooth. |

A piano has `failed` if anything is slipping or rough. Otherwise it's `incomplete` if any other line follows the verdict, and it has `passed` if none does.

Only a string's strikes since its latest retuning count, and not those that were withdrawn. Strings are compared only by strikes within an hour of each other, so after a retuning, sweep the whole piano on two more days. Record every retuning, because a string that's pulled up with no `RETUNE` loses its slip.

## The tuner's round
Ask for the tuner's work list:

    ask WORK demo

It prints:

    OK lines=3
    work repair=1 move=1 stuck=0 unchecked=0
    repair A4.1
    move A4.1 cents=6.92

1. Ask once, after a full sweep, and keep the list. A retuned string has no measurement, so a list that's asked for halfway leaves it out, and may differ for the others.
2. Repair each `repair` string, which is one that `REPORT` calls slipping. Tuning won't cure a loose pin.
3. Raise each `move` string by that many cents, or lower it if they're negative. Make every move, since they only work together, and making some of them can leave more intervals rough.
4. Send `RETUNE`, naming every string that was repaired or moved, as in `RETUNE demo 2027-01-05T12:00:00Z A4.1`.
5. Sweep the whole piano again on two more days.

A move is from where the string stands, as its latest strike found it, and not from a pitch table. So if a repair changes a string's pitch, bring it back first. A line such as `stuck unison 6:6 A2 A2` names a rough interval that these moves can't cure.

## Reading a history
A new string stretches and then settles, and its history shows whether it's still going down. Ask for one:

    ask HISTORY demo A4.1

It prints a line for each strike:

    OK lines=2
    2027-01-04T08:00:30.000Z usable hz=440.00 cents=0.00 stiffness=0.00070025 partials=4 strays=0 peaks=440,880.92,1323.69,1769.21
    2027-01-05T08:00:30.000Z usable hz=437.47 cents=-9.99 stiffness=0.00069910 partials=4 strays=2 fell=9.99 days=1.0 peaks=60,437.47,875.85,1100,1316.07,1759.02

`fell` and `days` compare a strike with the string's latest usable one that's at least 12 hours earlier, so a second strike in one sweep is compared with the day before. `fell` is the earlier strike's `cents` less this one's, and is negative if the string rose. `days` is the time between the two.

A fall includes whatever the whole piano did, so only `REPORT` can call a string slipping. Here the other strings fell 4.01 cents too.

## The protocol
A request is one line of words, and its reply begins with `OK` or `ERR`. A listing is `OK lines=N`, followed by that many lines.

| Request | What it does |
|-|-|
| `AUTH token` | Signs in. It has to be the first line. |
| `PIANO serial section…` | Lists a piano's strings. Each section is a run of notes and how many strings each has, so a usual grand is `A0-E1:1 F1-A#2:2 B2-C8:3`. |
| `STRIKE serial string time hz…` | Records one string's peaks, in any order. The reply is `OK usable` and the fit, or `OK unusable` if the string should be struck again. |
| `WITHDRAW serial string time` | Sets a wrong strike aside for good, so that `REPORT`, `WORK` and `BEATS` answer as if it had never been sent. A string's newest strike by time, usable or not, gets `ERR newest_strike`, so strike it again first. |
| `RETUNE serial time string…` | Records when the tuner finished with those strings, or with `ALL`. |
| `REPORT serial` | Lists the verdict, and then everything that keeps the piano from passing. |
| `WORK serial` | Lists the strings to repair, the strings to move and how far, and the intervals that tuning can't cure. It stores nothing. |
| `BEATS serial` | Lists every interval, including the smooth ones. |
| `HISTORY serial string` | Lists a string's strikes, with their peaks and fits, and how far it fell before each. A withdrawn one's line ends in ` withdrawn`. It stores nothing. |

Notes run from `C0` to `B8`, with sharps and no flats. `F#3.2` is the second string of F#3, and a note has up to four. Times are in RFC 3339.

A write is on disk before its `OK`, and any request can safely be sent twice. So after `ERR try_again` or a lost reply, send it again. A strike that's sent again gets its first reply, even if an earlier release stored it and this one would fit it differently. So does a withdrawn one, which stays withdrawn.

The server has these limits, and src/rejection.stet lists the errors that a request can get:
- A serial is 1 to 64 letters, digits, dots, hyphens or underscores, and a line has at most 4,096 bytes.
- A strike has at most 64 peaks, from 1 to 100,000 Hz. A string has at most 400 strikes, counting withdrawn ones and those from before a retuning.
- A time more than 5 minutes ahead of the server's clock is refused, unless it's that of a stored strike which is sent again.
- A second list for a serial, or a second strike of a string at the same time, is refused unless it's the same as the first.
- A list or a retuning can't be corrected, so nobody can pass a piano by dropping a string. A mistyped list needs a new serial.
- A connection is closed after 30 idle minutes, or if a line takes over 30 seconds to arrive. It's also closed after `ERR not_signed_in`, `ERR unknown_command` and `ERR line_too_long`.

## The fine print
These are the exact rules behind the replies, and what they can miss. NOTES.md has the remaining details.

### When the whole piano moves
Strikes are only compared if they're within an hour of each other, but the whole piano moves within that hour too. So it's allowed a cent for every 3 minutes between two strings' strikes, which is 20 cents an hour. A piano that moves faster can get a string blamed, and one that jumps just as a string is struck looks exactly like that string slipping.

A difference that's over its tolerance, but that this movement could explain, neither blames a string nor clears it. In a usual grand's sweep at 10 seconds a string, that seldom matters, though a run of notes that falls by up to 4.22 cents may be left unjudged. It matters more for a slow rig, or for a string that's struck again much later.

A difference that's within its tolerance is always cleared. So the piano's movement can tip an interval that's near its tolerance either way, and can hide a fault in a string or an interval that's struck long after the others. For example, a string that has slipped 5 cents, on a piano that's rising 4 cents an hour, passes if it's struck again 58 minutes later.

### How a string is judged
A string's fall is measured to its latest strike, from each strike that's at least 12 hours earlier. It's compared with the falls of its neighbors, which are the strings of other notes, within an octave, that were struck at both times.

The neighbors make two circles. The narrow circle is the nearest 12. The wide circle has the lowest-numbered one from each of the nearest 12 notes. Of two equally near notes the lower comes first, and a circle of fewer than three says nothing.

- A string is `slipping` if it fell over 2 cents further than the median of either circle. Beside most of that circle, the difference also has to be both over 2 cents and more than the piano could have moved between its strikes and theirs. The line gives the narrow circle's worst span and median if that circle shows a slip, and otherwise the wide one's.
- A measured string is `unjudged` if it doesn't yet have two such strikes in common with three neighbors, or if it fell too far beside either circle but the whole piano's movement could explain that.

So a run of up to six loose notes is found, and a longer one may be taken for a section that the weather moved. So may a shorter one, if fewer than six other notes within an octave were struck with it. On a list of eight notes, six that fall look like the whole piano falling while two notes rise. On a full keyboard, that only matters if the notes around the run missed a sweep or were retuned.

### How an interval is judged
| Interval | Partials | Lower note | Tolerance in cents |
|-|-|-|-|
| unison | 1:1 | any | 2 |
| unison | 6:6 | up to B2 | 2 |
| major third | 5:4 | F2 to C4 | 6 |
| fourth | 4:3 | C3 to B4 | 4 |
| fifth | 3:2 | C2 to B4 | 4 |
| octave | 6:3 | up to B2 | 6 |
| octave | 4:2 | C3 to E4 | 4 |
| octave | 2:1 | from F4 | 6 |

A **pair** is two strings of one interval that are both measured, and whose latest strikes are within an hour. Its error is how far it is from equal temperament, at the partials that beat.

- An interval is `rough` if a pair's error is more than the table allows, and more than the piano could have moved between the two strikes.
- Otherwise it's `unchecked` if one of its strings is unmeasured, if their latest strikes are over an hour apart, or if an error is more than the table allows but the piano's movement could explain it.

### How the moves are chosen
The moves meet two goals:
1. They bring each rough pair within half its tolerance, which leaves room for the tuner's hand, unless its interval is listed as stuck.
2. They leave every other pair within half its tolerance, or no further out than it is.

An interval is stuck if no moves could cure it along with the earlier ones that aren't, while the other pairs keep to the second goal. A string with no pairs never moves.

Unchecked intervals aren't protected, so a move can spoil two strings that couldn't be compared. The list's `unchecked` counts those intervals as `REPORT` does, and warns that the list may be partial. An interval that's rough counts as rough, even if one of its strings couldn't be compared, so look at the report's `unmeasured` too. An error that the piano's movement could explain gets no worse, but needn't be cured, so a quicker sweep may find it rough.

No move can be left out, but the list isn't always the shortest possible. It keeps the most trusted strings still, in the order that NOTES.md gives, even if moving one of those would spare several others.

### When a history shows no fall
An unusable or withdrawn strike has no `fell` or `days`, and no strike is compared with it. Nor does a strike have them if there's none to measure from.

No fall is shown across a retuning, so a string's falls begin again with a strike at least 12 hours after its first usable one since. Falls from before a retuning are still shown, with one exception. Earlier releases kept only a string's latest retuning, so no fall is measured from a strike up to the last one that they recorded.

### When a strike is usable
A string with stiffness B has its nth partial in proportion to n·√(1 + Bn²). A strike is usable if its peaks fit such a series within 200 cents of the note. That takes 6 of the first 10 partials below C3, 4 of the first 6 below C6, and 3 of the first 4 from there up.

The fit sets aside three false sounds. **Hum** comes from the mains, at whole multiples of one frequency, which are its harmonics. **Distortion** comes from the microphone, at whole multiples of the string's first partial. **Phantoms** come from the string, at the sums of its partials.

The partials that a strike needs also have to outnumber the strays among them, apart from their own phantoms. A strike of the key an octave or a twelfth below is unusable.

### What a strike can't settle
The peaks don't always say what made them, and these strikes get `OK usable` with no warning. A limp string is one with little stiffness.

- The octave below is taken for the string if its odd partials aren't heard. It takes two of them to give it away, and about half as many as its even ones. So a rig that strikes that key, and hears little but its even partials, can pass a string that never sounded.
- Phantoms within 3 cents of the partials can pass for them, or within 1.5 cents from C6 up. The string then seems limper than it is, and its partials can be a few cents out. It takes two phantoms that are further off to tell them apart, and with few partials heard, strings below about C5 may have none. Sums that only carry on above a series that's too short can also complete it.
- Below C6, distortion can be taken for a very limp string, if too few of the string's own partials are heard.
- Hum that has only every second harmonic, or every third and so on, can be taken for a limp string at that pitch. One harmonic in between gives it away.
- Two chance strays can, rarely, replace a treble string's measurement, if they line up with one of its partials. The string may then be called slipping.

To mend a wrong measurement, strike the string again, and then `WITHDRAW` the wrong strike.

The doubt can go the other way too. Two strays that land on the odd partials of the octave below can make a good strike unusable. So can hum, beside a string that's at one of its harmonics and has too few partials to stretch by over 4 cents.

## What's proved, and what's only tested
The proofs take each strike's fit on trust. Its pitch, its stiffness and whether it's usable are only tested, so a wrong fit can get a sound string blamed. "What a strike can't settle" has the known cases. The proofs also trust Stet's store and its check of tokens, and say nothing of a request that panics.

### The spec's three rules
Given those fits, these are proved from the stored strikes and retunings to the report.

1. No string is listed as slipping if the whole piano moves as one, at up to 10 cents an hour. Each reading may be a quarter of a cent out, and between strikes that are over an hour apart, the piano may move any amount. Nor is a string listed if it kept pace with every other, to within 2 cents, or a cent for every 3 minutes between their strikes if that's more. That drift doesn't make an interval rough is only tested.
2. No fall is measured across a retuning. A slipping string's fall is the difference between its newest strike and one at least 12 hours earlier. Both come after its latest retuning, and its neighbors' strikes come after theirs. `RETUNE` changes only the strings that it names, and the retuning with the latest time counts.
3. A piano can't pass while a string on its list is unmeasured. It's listed as `unmeasured` exactly when it has no strike since its retuning, or its newest is unusable.

### Proved of a report
- A string that slips alone is found. A string is `slipping` or `unjudged` exactly when "How a string is judged" says so, and `neighbors_fell` is the median of its circle's falls. So one that falls too far beside all of its neighbors is listed, if three were struck with it both times. That the line shows its worst span is only tested.
- Up to six adjacent notes can't vouch for each other. A string isn't cleared if it fell over 2 cents further than all of its neighbors outside such a run, and six of those notes were struck with it both times. It's `slipping` if the piano's movement can't explain any of those differences.
- No interval is missed. Every two strings that the table of intervals covers are looked at. An interval is `rough` exactly when one of its pairs is, and smooth only if all of its strings were compared and are within its tolerance.
- A withdrawn strike counts for nothing, for its own string or as a neighbor's. Withdrawing leaves every string's newest strike as it was, and so doesn't change which strings are unmeasured. That it changes no interval is only tested.
- A piano passes exactly when every string holds and every interval is smooth, and fails exactly when something is slipping or rough.
- The reply is the report on the piano that was asked about. It begins with the verdict, names every string that's slipping, unmeasured or unjudged, and calls no other slipping.

### Proved of a work list
- Its moves cure every rough pair whose interval isn't stuck, and make no other pair rough. They meet both goals in "How the moves are chosen". That's on paper, by adding the moves to each pair's error. That really moving a string changes its errors by that much is only tested.
- No move is needless, since moving only some of the listed strings, by any amounts, can't meet the goals. So a piano with no rough interval gets no moves, and nor does a string with no pairs.
- A stuck interval is rough, and no moves that meet the goals could cure it too. Which of two clashing intervals is stuck, the order of trust, and that a move is halfway through its range are only tested.
- `WORK` stores nothing, and its reply is the list for the piano that was asked about. It has a line for each move, and a `repair` line for each string that `REPORT` calls slipping.

### Proved of a history
- Its falls are worked out exactly, and none spans a recorded retuning. They come from the stored strikes of the string that was asked about, as "Reading a history" says, and one is only left out as "When a history shows no fall" says. That the reply's lines show those strikes and falls is only tested.
- `HISTORY` stores nothing.

### Proved of the stored data
- Writes store what was asked for. A list, a strike, a withdrawal or a retuning only succeeds once the store has confirmed it, and a repeat changes nothing.
- The store refuses a write exactly when it names an unknown piano, string or strike, conflicts with an earlier one, is dated over 5 minutes ahead and isn't a stored strike, is a string's 401st strike or withdraws its newest. That a refused or failed write gets `ERR`, and that no other good request is refused, are only tested.
- A strike's reply is made from the stored strike, so a repeat's comes from the fit that it first got.
- No request can change a list, remove a strike or a retuning, or move a string's latest retuning back. A strike only changes by being withdrawn, which can't be undone, and a string's newest never is.
- A connection can't reach the store until its token is accepted.

### Only tested
Everything else is only tested, on simulated pianos and not on a real rig's data.
- How beats are worked out is only tested, and reports and work lists both rest on it. That covers the table of intervals, the arithmetic, and that two measured strings are always compared if they were struck within an hour.
- Reading requests and writing replies are only tested, beyond what's said above. That covers the order of the lines, their numbers (except a move's), every line about an interval, and the wording of the reply to `STRIKE`, `BEATS` or `HISTORY`.
- That confirmed writes survive crashes and power failures is only tested.

`stet prove --thorough` checks the proofs, and `stet test --thorough --scripts` runs the tests. AGENTS.md says where each of them is.
