# Notes

## Rules that always hold
1. A whole piano drifting together is never blamed on individual strings.
2. Drift is never measured across a recorded retuning, in a report or in a history. Earlier releases forgot all but a string's latest retuning, so nor is it measured from a strike up to the last one that they stored.
3. A piano can't pass until every string on its list has a usable measurement, or while it has a rough interval or a slipping string.
4. Up to six adjacent notes that fall together can't vouch for each other, if six other notes within an octave were struck with them.
5. Stray peaks may make a strike unusable, but they don't change its measurement, unless they land where the string's overtones could be, or README.md's "What a strike can't settle" says otherwise.
6. Beats come from the strings' own overtones, so a well-stretched piano isn't called rough.
7. Nothing that the server has confirmed is lost, and sending it again doesn't count it twice. A stored strike keeps its fit, and sending it again gets its first reply, whichever release stored it and even if it's withdrawn.
8. A withdrawn strike counts for nothing, for its own string or as a neighbor's, but is never lost from the record. Withdrawing never changes which strings are unmeasured, or any interval.
9. Making a work list's moves cures every rough pair whose interval isn't listed as stuck, and makes no other pair rough.
10. No move is needless: moving only some of the listed strings can't meet the goals. A piano with no rough interval gets no moves, however far the whole of it has drifted.
11. Each `fell` in a history is exactly the difference of the `cents` on two lines of that listing. They're at least 12 hours apart, and neither is withdrawn.
12. Asking for a history stores nothing, and so changes no verdict or work list.

## Other rules

### Requests
- Every token may use every command, so a rig can withdraw a strike too.
- The rig is trusted to name the string that it struck, and whoever withdraws a strike is trusted that it was wrong. The next key's sound, if it's heard alone, is taken for a string that's a semitone out.
- Strikes and retunings take effect by their times, in whatever order they arrive. A strike at the very time of a retuning counts as before it.
- Verdicts and falls are worked out afresh for each request. So a strike, withdrawal or retuning that arrives later can take a pass away, and can change or remove a fall in a history.
- A strike's peaks are kept as they were sent, so a repeat has to have the same numbers in the same order. If a partial's peak is given twice, the second counts as a stray.
- A command is in capitals. Spaces and tabs may separate its words or surround them, and a carriage return may come before its newline. An empty line or a second `AUTH` is an unknown command.

### Reports
- The piano's overall pitch isn't part of the verdict.
- A string that rises against its neighbors isn't slipping, though its intervals may be rough.
- A slip only shows beside neighbors that haven't been retuned since, so retuning them can clear it.
- A fall that the whole piano might explain keeps a string unjudged until a later sweep settles it. If it's the earlier of the two strikes that was far from the neighbors', that can take a withdrawal or a retuning.
- The edge of a section that moves as one can be listed as slipping, if a note just inside it wasn't struck at both times.
- A piano can't pass if one of its strings has fewer than three strings of other notes within an octave.

### Work lists
- Of two rough intervals that can't both be cured, the later in `BEATS` is the stuck one.
- A work list keeps strings still in order of trust: those that aren't slipping, then those with fewer rough pairs (stuck or not), the note nearer to E4, the lower note, the smaller sum of its pairs' errors without their signs, and the lower-numbered string. Each stays if the goals can still be met with it and those that stayed before it.
- A string's move is halfway between the least and the greatest that could meet the goals, rounded down to a hundredth, so -1.005 is -1.01.
- The largest piano's work list comes within 5 seconds, however badly it's tuned.

### Fitting a strike
- A peak is a stray if it's over 3 cents from every partial, or 1.5 cents from C6 up. So is one beyond the 32nd partial, or a high one that follows three missing partials.
- A strike is unusable if strays crowd out its fullest series of partials, even if a thinner series would fit.
- A strike is unusable if its stiffness is under 0.00001. The most stiffness allowed is 0.002 below C3, 0.01 below C6 and 0.05 from there up.

### False sounds
- A series is hum, and is discarded, if it's within 10 cents of the multiples of 50, 60, 100 or 120 Hz and stretches by no more than 4 cents. So a string that has drifted to one of those pitches needs more partials than usual. Every second or third of those multiples, and so on, is hum too, if one of the multiples in between is heard.
- From C6 up, a series that's within 3 cents of whole multiples, from its flattest partial to its sharpest, is a microphone's distortion, and is discarded.
- A phantom is within a cent of the sum of any two of a string's partials, or of a multiple of its first. If a series is mostly another's phantoms, the other is measured, or the strike is unusable if the other has too few partials. That takes two phantoms that are too far from its partials to pass for them. Such phantoms are counted as strays in a reply.
- A strike sounds like the key an octave below if it has at least two of that key's odd partials, and half as many as of its even ones, rounded down. The same goes for the key a twelfth below, with at least three of the partials between every third.
- A strike is unusable if it has enough partials of two strings that are over a cent apart, unless one stands out. Of two keys, that's one that has more partials and is nearer the note. Of two strings of one key, it's one that has twice as many.
