# Notes

## Open questions
- SPEC.md doesn't define the machine or its files, so this project does.
- Does an ambiguous match stop a release? Here it doesn't if every candidate on both sides is identical and there are as many as before, since otherwise a build with two equal functions would differ from itself. It's still listed.
- SPEC.md only speaks of functions. Data is compared too, since a changed table is a change that a release team would want to hear of.

## Rules that must always hold
1. A function has at most one partner.
2. Every function of both builds is accounted for exactly once.
3. A match that the evidence doesn't decide is reported as ambiguous, and never settled by address or by order in the file.
4. Moving code or renaming registers never counts as an edit.
5. A changed arithmetic constant always counts as an edit.
6. If it says that nothing changed, the two builds behave alike.
7. Fifty thousand functions are compared without trying every pairing.
