# Notes

## Rules that always hold
1. A whole piano drifting together is never blamed on individual strings.
2. Drift is never measured across a recorded retuning, so `HISTORY` shows no fall across one either.
3. A piano can't pass until every string on its list has a usable measurement.
4. A piano with a rough interval or a slipping string doesn't pass.
5. Stray peaks may make a strike unusable, but they don't change its measurement, unless they land where the string's overtones could be, or README.md's "What a strike can't settle" says otherwise.
6. Beats come from the strings' own overtones, so a well-stretched piano isn't called rough.
7. Nothing that the server has confirmed is lost, and sending it again doesn't count it twice. A stored strike keeps its fit, and sending it again gets its first reply, whichever release stored it and even if it's withdrawn.
8. Up to six adjacent notes that fall together can't vouch for each other, if six other notes within an octave were struck with them.
9. A withdrawn strike counts for nothing, for its own string or as a neighbor's, but is never lost from the record.
10. Withdrawing never changes which strings are unmeasured, or any interval.
11. Making a work list's moves cures every rough pair whose interval isn't listed as stuck, and makes no other pair rough.
12. No move is needless: moving only some of the listed strings can't meet the goals. A piano with no rough interval gets no moves, however far the whole of it has drifted.
13. Each `fell` in a history is exactly the difference of the `cents` on two lines of that listing. They're at least 12 hours apart, and neither is withdrawn.
14. Asking for a history stores nothing, and changes no verdict or work list.
15. No fall is measured from a strike up to the last retuning that an earlier version stored, since there's no record of those that it forgot.
16. A clean strike of a real string is measured as it always was, whatever other sounds the fit learns to discard.

## Other rules
- Every token may use every command, so a rig can withdraw a strike too.
- Strikes and retunings take effect by their times, in whatever order they arrive. A strike at the very time of a retuning counts as before it.
- A time more than 5 minutes ahead of the server's clock is refused, unless it's a stored strike's that is sent again.
- A second list for a serial, or a second strike of a string at the same time, is refused unless it's the same as the first.
- A list or a retuning can't be corrected, so nobody can pass a piano by dropping a string. A mistyped list needs a new serial.
- The piano's overall pitch isn't part of the verdict.
- The whole piano may move up to 20 cents an hour, and beyond that, rule 1 can fail. One that jumps just as a string is struck looks exactly like that string slipping.
- A rig that takes over an hour between related strings leaves the piano incomplete. Within that hour, the piano's movement can tip an interval that's near its tolerance either way.
- A late second strike may clear a string or an interval. A string that has slipped 5 cents, on a piano that's rising 4 cents an hour, passes if it's struck again 58 minutes later.
- A slip only shows beside neighbors that haven't been retuned since, so retuning them can clear it.
- A verdict is worked out afresh for each report, so a later strike, withdrawal or retuning can take a pass away.
- A fall that the whole piano might explain keeps a string unjudged until a later sweep settles it. If it's the earlier of the two strikes that was far from the neighbors', that can take a withdrawal or a retuning.
- A history's falls are worked out afresh too, so a strike, withdrawal or retuning that arrives late can change a line's fall, or take it away.
- A string that rises against its neighbors isn't slipping, though its intervals may be rough.
- A run of loose notes on a short list may be cleared. If six notes of eight fall, that looks like the whole piano falling while two notes rise. On a full keyboard, it only matters if the notes around the run missed a sweep or were retuned.
- The edge of a section that moves as one can be listed as slipping, if a note just inside it wasn't struck at both times.
- A piano can't pass if one of its strings has fewer than three strings of other notes within an octave.
- Of two rough intervals that can't both be cured, the later in `BEATS` is the stuck one.
- A work list keeps strings still in order of trust: those that aren't slipping, then those with fewer rough pairs (stuck or not), the note nearer to E4, the lower note, the smaller sum of its pairs' errors without their signs, and the lower-numbered string. Each stays if the goals can still be met with it and those that stayed before it.
- A string's move is halfway between the least and the greatest that could meet the goals, rounded down to a hundredth, so -1.005 is -1.01.
- The largest piano's work list comes within 5 seconds, however badly it's tuned.
- A peak is a stray if it's over 3 cents from every partial, or 1.5 cents from C6 up. So is one beyond the 32nd partial, or a high one that follows three missing partials.
- A strike is unusable if strays crowd out its fullest series of partials, even if a thinner series would fit.
- A strike sounds like the key an octave below, and is unusable, if it has at least two of that key's odd partials, and half as many as of its even ones, rounded down. The same goes for the key a twelfth below, with at least three of the partials between every third.
- A strike is unusable if its stiffness is under 0.00001. The most stiffness allowed is 0.002 below C3, 0.01 below C6 and 0.05 from there up.
- A series is hum, and is discarded, if it's within 10 cents of the multiples of 50, 60, 100 or 120 Hz and stretches by no more than 4 cents. So a string that has drifted to one of those pitches needs more partials than usual. Every second or third of those multiples, and so on, is hum too, if one of the multiples in between is heard.
- From C6 up, a series that's within 3 cents of whole multiples, from its flattest partial to its sharpest, is a microphone's distortion, and is discarded.
- A phantom is within a cent of the sum of any two of a string's partials, or of a multiple of its first. If a series is mostly another's phantoms, the other is measured, or the strike is unusable if the other has too few partials. That takes two phantoms that are too far from its partials to pass for them. Such phantoms are counted as strays in a reply, but don't crowd the partials out.
- A strike is unusable if it has enough partials of two strings that are over a cent apart, unless one stands out. Of two keys, that's one that has more partials and is nearer the note. Of two strings of one key, it's one that has twice as many.
- The rig is trusted to name the string that it struck, and whoever withdraws a strike is trusted that it was wrong. The next key's sound, if it's heard alone, is taken for a string that's a semitone out.
- A serial is 1 to 64 letters, digits, dots, hyphens or underscores. A line has at most 4,096 bytes, a strike at most 64 peaks from 1 to 100,000 Hz, and a string at most 400 strikes, counting withdrawn ones.
- A connection is closed after 30 idle minutes, or if a line takes over 30 seconds to arrive.
