# Notes

## Open questions
SPEC.md is a short brief, so these were decided without the owner.
- **What else does passing take?** SPEC.md only asks for a usable measurement of every string. Here a piano also needs no rough interval, no slipping string, and enough strikes to judge both.
- **Are the tolerances the factory's?** SPEC.md gives no numbers. Those in README.md come from common tuning practice, and have only met simulated pianos.
- **Should a piano fail if all of it has gone flat?** Here it doesn't, since no string is at fault.

## Rules that always hold
1. A whole piano drifting together is never blamed on individual strings.
2. Drift is never measured across a recorded retuning.
3. A piano can't pass until every string on its list has a usable measurement.
4. A piano with a rough interval or a slipping string doesn't pass.
5. Stray peaks don't change a string's measurement.
6. Beats come from the strings' own overtones, so a well-stretched piano isn't called rough.
7. Nothing that the server has confirmed is lost, and sending it again doesn't count it twice.
