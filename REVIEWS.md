# Reviews

## 2027-01-07, at ac7c777

In the inputs below, `/` parts the lines of assembly. Each build was made by `assemble`.

### Bugs, worst first

**1. Adding or dropping a call makes untouched wrappers, or untouched data, look edited.** Both builds begin with `entry main / function main`, and end with

    function lock / set r0, 1 / ret / function unlock / set r0, 0 / ret
    function .a / call lock / ret / function .b / call unlock / ret

The old `main` is `call .a / call .b / ret`, and the new one is `call .a / call .b / call .a / ret`.
- Right: only `main` is edited, and `--expect` with `edited main` exits with 0. README.md says that adding or dropping a call doesn't make the caller's untouched callees look edited, and `lock` and `unlock` tell the two wrappers apart.
- Seen: `.a` is paired with `.b` and `.b` with `.a`. Both are listed as edited, one with `- call <lock>` and `+ call <unlock>`, and the other with the reverse. `main`'s new call is shown first and not last. `--expect` gives 2 unexpected changes, and exits with 1.
- It also happens when a call is dropped, and when the added call is of a new wrapper. If `.a` is `addr r8, .x / load r0, r8, 0 / ret` and `.b` is the same for `.y`, with `data .x 1 / data .y 2`, both pieces of data are listed as edited.

**2. Inserting one `set` marks untouched blocks as edited, and gives a swapped `add` a `-` and `+`.** Both builds begin with `entry f / function f`.

    old:              set r8, 0 / set r9, 0 / L: / add r9, r9, r8 / addi r8, r8, 1 / blt r8, r0, L / mov r0, r9 / ret
    new: set r10, 0 / set r8, 0 / set r9, 0 / L: / add r9, r8, r9 / addi r8, r8, 1 / blt r8, r0, L / mov r0, r9 / ret

- Right: one `+`, on `set r10, 0`, and one edited block, as it prints if that's `set r10, 7`. The ticket and NOTES.md say that a swapped `add` gets no `-` and `+`, and doesn't make its block edited.
- Seen: the `+` is on `set r9, 0`, and all three blocks are edited. The `add`, `addi`, `blt` and `mov` each get a `-` and a `+`, as in `- addi r8, r8, 1` and `+ addi r8, r8, 1`. The function's verdict is right.

**3. Renaming the register that an edited instruction writes makes a later block look edited.** Both builds begin with `entry f / function f`.

    old: mov r8, r0 / addi r8, r8, 1 / beq r1, r2, L / add r0, r8, r1 / L: / ret
    new: mov r8, r0 / addi r9, r8, 2 / beq r1, r2, L / add r0, r1, r9 / L: / ret

- Right: only the `addi` is marked, as it is when the new build keeps r8. The `add` was only renamed and swapped, and by rules 4 and 12 neither is an edit.
- Seen: a second edited block, with `- add r0, r8, r1` and `+ add r0, r1, r9`. The function's verdict is right.

### For the owner to decide

**A. Should a release pass when twins that it can reach were rewired?** NOTES.md lets them pass once any other change is found. This is the one way that I found to get an unmeant change of behavior past a correct `--expect` file. Here `.a` and `.b` each count in a byte of their own:

    function .a / addr r8, .x / load r0, r8, 0 / addi r0, r0, 1 / store r0, r8, 0 / ret
    function .b / addr r8, .y / load r0, r8, 0 / addi r0, r0, 1 / store r0, r8, 0 / ret
    data .x 0 / data .y 0

The meant fix turns `main` from `set r1, 1 / call .a / set r1, 2 / call .b / ret` into `set r1, 3 / call .a / set r1, 4 / call .b / set r1, 5 / call .a / set r1, 6 / ret`. By mistake, the new `.b` also uses `.x`, so the two share a counter. With `edited main`, it prints "Everything is as expected." and exits with 0. Without `--expect`, it calls `.a` and `.b` "all identical".

**B. Should a swapped `sub` be shown when both of its inputs were edited too?** Take `muli r8, r0, 3 / muli r9, r1, 5 / beq r2, r3, L / sub r0, r8, r9 / L: / ret`, make the constants 4 and 6, and swap the `sub`'s last two registers. The function is edited, but only the `muli`s are marked, and `--all` calls the `sub`'s block unchanged. A reader would think that just two constants changed. If only one constant changes, the `sub` is marked.

**C. Should `inside` refuse a name that neither build has?** README.md says that it stands for nothing. So `inside a # but not b` and `inside a // not b` still let a change to `b` through, as `;` did before the ticket.

**D. Should data with different names be paired by size alone?** If an unused `data key 1 2 3 4` goes and an unused `data banner 9 9 9 9` comes, that's one edit. So `edited key` passes, though `key` is gone.

### Tried, with nothing found
- 40,000 random small builds with twins, data, repeated names and code that never runs. Moving, renaming, swapping and stripping names always gave "Nothing changed." After random edits, nothing panicked, everything was counted once, and each edited pair showed a difference. Neither the layout nor which build came first changed the pairs.
- About 60,000 single known edits to more ordinary programs. Three listed an untouched function, each after a call was added or dropped. The one that I looked into is bug 1.
- Rewritten blocks of 200,000 steps, 100,000 blocks in a function, 50 MB of data and 50,000 lookalikes each took under a second. 50,000 `inside` lines took 3.3 s. A 2 GiB image works.
- Every cut and every flipped bit of a small file, a pipe, a link, a folder and a full disk. `--expect` files with a byte-order mark, CR LF, UTF-16, no lines and very long addresses.
- The open question in NOTES.md, its example for rule 8, a redirected call that never runs, and uncalled lookalikes that trade constants. Each does what NOTES.md says.
