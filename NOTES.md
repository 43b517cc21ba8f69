# Notes

## Rules that must always hold
1. A function has at most one partner.
2. Every function of both builds is accounted for exactly once.
3. A match that the evidence doesn't decide is reported as ambiguous, and never settled by address or by order in the file.
4. Moving code or renaming registers never counts as an edit.
5. A changed arithmetic constant always counts as an edit.
6. If it says that nothing changed, the two builds behave alike.
7. Fifty thousand functions are compared without trying every pairing.
8. If the only fix sends one call to different code, and a paired function still calls the untouched old callee, the edited caller is never counted as unchanged, within the limits below.
9. With `--expect`, it exits with 0 just when every change is allowed by some line, and every line allows some change.
10. `inside` never allows a change to unnamed code or data that something outside its area uses, in either build.
11. The `--expect` file never affects what's paired, the verdicts or the totals.
12. Swapping the two registers that an `add`, `mul`, `and`, `or` or `xor` reads, or that a `beq` or `bne` compares, in either build, never changes what's paired, the verdicts, the totals or the exit code.
13. The order of any other instruction's registers matters, and the one that's written never trades places with one that's read. But a swap that's the same as a renaming by rule 4 and swaps by rule 12 is no edit. So after `add r0, r8, r9`, `sub r1, r8, r9` can become `sub r1, r9, r8`, if both registers are still zero and nothing else reads them.
14. Code that the program can get to, and that isn't listed as a change, never calls or addresses twins that pass as identical.
15. If a function's only edit is one constant in code that can run, its listing marks that instruction alone.

## Other rules
README.md explains the words *site*, *twins* and *ambiguous*.

What counts as a change:
- **Layout.** Nops, jumps, and a branch that's inverted along with its arms are layout. Reordering other instructions that can run is an edit.
- **Calls.** Calling something other than the old callee's partner is an edit, but an edit to a callee isn't one to its callers. Starting the program in a different function is a change.
- **Code that never runs** is code that can't be reached from its function's start. It's compared by its instructions and their constants, and by which constant is where. Its private registers, and where its calls and addresses lead, aren't compared, since a linker may leave stale addresses there. Reordering it is only sure to be an edit if that exchanges two constants.
- **Ambiguous candidates** are a change if they differ, if their number changed, or if the evidence about them conflicts. So are twins that the program can get to, in either build, and that call or address anything ambiguous, themselves included. So are twins that an unchanged pair calls or addresses, if the program can get to that pair (rule 14). Any others are identical twins. Those don't stop a release, unless the program can get to them and no other change was found (rule 6). With `--expect`, that's a change that no line allows.

What gets paired:
- **Names.** A name that's unique in both builds always makes a pair, unless it passed between a function and data. Two functions with different names are only paired if they have the same shape. Gaining, losing or changing a name isn't an edit.
- **Call sites.** The sites in paired callers vote on a function's partner, and only a name or a distinctive fingerprint always outweighs them. If they disagree, the majority wins, even if the others lead to the very same code. A call that moved between two different functions, whose code both builds have equally often, then has no vote and is an edit to its caller, so a site that still leads to the same code wins unopposed. If they agree, even a single site beats shape, size and resemblance, but not equal code. A function's call of itself has no such say. Nor has a site beside which a call was added or dropped, if the callee's lookalike is called next to the same steps.
- **Which call is which.** In an edited caller, a call is known by its position. If calls were added, dropped or moved, it's known by its callee's code and the steps on one side of it, or else by the steps alone. Callees with the same code, such as wrappers, are first told apart by all the other evidence.
- **Ties.** When call sites tie, a candidate with the very same code, constants included, beats the rest wherever its calls lead, and whichever build is given first. For data, that means the same bytes. If several have it, the best are those whose calls lead to partners, or to the same code with no name or distinctive fingerprint. Candidates that are still level are ambiguous. If they have more copies of something in one build, its spare copies in the other join them, and ties that lack the same spares become one group. A copy's calls and addresses lead to the same things too. It's spare if it would be added, removed, or paired by its looks alone, so copies that are ambiguous among themselves stay a group of their own.
- **Recounts.** Where equal code is a candidate, the sites are first counted with the disputed functions unpaired, so that a recursive one can't vote itself in. A function that wins a tie with the same code all the way down is paired first, and the other disputes are counted again. Once a majority has paired a function, its own sites vote too, for up to four recounts, and then the last match stands. Sites that agree are followed down a chain of any length. Overruling one pair can leave another to overrule, and that's followed up to eight times.
- **Resemblance** takes half of the sampled features in common, and one that at most four candidates on each side have. A function with no such evidence, and no other, is listed as removed or added.

What's printed or refused:
- In an edited function, an instruction that only had its registers swapped as in rule 12 gets no `-` and `+`, and doesn't make its block edited. Each line is printed as its own build has it, and an unmarked one comes from the new build.
- Blocks that can't be told apart are shown paired in order. That doesn't affect a function's verdict.
- A build is refused if it has an invalid instruction, a jump out of its function, or code that can run and that falls off its function's end or refers to no symbol.

With `--expect`:
- A function that nothing calls still uses what it calls, and so keeps that out of an area. A spare copy that nothing uses is in no area, so `inside` can't allow the group that it joins.
- A word is an address if it's `0x` and then hex digits in either case, however many. Any other word is a name, even `0x` or `0X10`. So a function whose name looks like an address can only be given by its address.
- Lines end with LF or CR LF, and any Unicode white space parts words. A byte-order mark is skipped, and bytes that aren't UTF-8 are read as U+FFFD, which no name has. A line's comment isn't printed after `matched nothing:`.
- Only one fault is reported. A wrong command line comes first, then trouble with the builds, then the first line that has none of the forms, and then the first with a name that several things have.

## Limits
The rules above hold within these limits. The last four only affect which lines of an edited function are marked, and never its verdict.

- A new wrapper that takes over the only call of an edited function is paired with that function, as any other new function would be. The edited function's new version is then listed as added, and the caller as unchanged. A function that's untouched or named keeps its partner.
- If two unnamed functions differ only in a constant, trading their constants is the same as trading their calls. So if their calls are swapped, or one's only call moves to the other, which was unused, both are listed as edited and the caller as unchanged. If no paired function calls them, trading their constants may pass for a move.
- A name that's repeated in a build still makes a pair once its other holders are paired. So changing only names can be listed as edits, if one of them is repeated.
- Unused data is paired by its size alone, even under different names. So `edited key` passes if `key` is gone and other data of its size has come.
- Spare copies can be missed if two ties lack them in opposite builds, and the two spares have one shape and data of their own. They're then paired with each other. The ties are still listed as changes.
- Five or more identical functions that nothing calls, and that all got the same new instruction, are listed as removed and added, since they have no rare feature for resemblance to go by. Up to four are ambiguous.
- In rule 8, a function only counts as paired if the report pairs it with itself. An unnamed function among lookalikes may be ambiguous or paired with one of them, and then it doesn't vouch for the old callee. An edited caller like that can also be taken for its lookalike, as when the new callee is a copy of what the caller was. The builds are still said to differ.
- Rule 8 is broken by about 1 in 400,000 random fixes to small builds of unnamed lookalikes, and 1 in 40,000 if the new callee brings lookalikes of its own. In those that were traced, the lookalikes call one another in a cycle. The builds are still said to differ, but the old callee is listed as edited or ambiguous, in place of the caller. Here's one, where `a` is the entry and each function is a `load` of that offset and then its calls: `a` 0 calls `f`, `f` 0 calls `a` and `x`, `k` 2 calls `f`, `j` 1 calls `k`, and `x` 2 calls nothing. Then `a` is sent to a new `h` 0, which calls a new copy of `x` twice.
- In code that never runs, a call can be sent elsewhere unnoticed, despite rule 8. Two parts of such code can also trade constants unnoticed, if they begin alike and then join. So can two that are alike but for their constants, if nothing leads to either, or if they repeat in a loop that nothing leads into. None of this can change what the program does.
- `inside` accepts a name that neither build has, so it doesn't catch a misspelling, or a `#` or `//` that was meant as a comment.
- A step that's inserted beside others just like it, such as one more `set` to zero, can be taken for one of them. Untouched steps that use those registers are then marked, even a swapped `add`.
- If a step is edited in more than its constant or callee, and the register that it writes is renamed too, later steps that read it can be marked.
- With several edits in a function, an edited block can be paired with another of its old shape, which marks more than was changed.
- A `sub` whose registers were swapped isn't marked if the steps that write both of them were edited too.
