# Reviews

Each review describes the program as it was then. Bugs 1, 4 and 5, the input of bug 3, and questions A and E have since been dealt with. NOTES.md gives the rest as limits.

## 2027-01-07, at ac7c777

In the inputs below, `/` parts the lines of assembly. Each build was made by `assemble`.

### Bugs, worst first

**1. Adding or dropping a call makes untouched wrappers, or untouched data, look edited.** Both builds begin with `entry main / function main`, and end with

    function lock / set r0, 1 / ret / function unlock / set r0, 0 / ret
    function .a / call lock / ret / function .b / call unlock / ret

The old `main` is `call .a / call .b / ret`, and the new one is `call .a / call .b / call .a / ret`.
- Right: only `main` is edited, and `--expect` with `edited main` exits with 0. README.md says that adding or dropping a call doesn't make the caller's untouched callees look edited, and `lock` and `unlock` tell the two wrappers apart.
- Seen: `.a` is paired with `.b` and `.b` with `.a`. Both are listed as edited, one with `- call <lock>` and `+ call <unlock>`, and the other with the reverse. `main`'s new call is shown first and not last. `--expect` gives 2 unexpected changes, and exits with 1.
- It also happens when a call is dropped, and when the added call is of a new wrapper. If `.a` is `addr r8, .x / load r0, r8, 0 / ret` and `.b` is the same for `.y`, with `data .x 1 / data .y 2`, both pieces of data are listed as edited.

**2. Inserting one `set` marks untouched blocks as edited, and gives a swapped `add` a `-` and `+`.** Both builds begin with `entry f / function f`.

    old:              set r8, 0 / set r9, 0 / L: / add r9, r9, r8 / addi r8, r8, 1 / blt r8, r0, L / mov r0, r9 / ret
    new: set r10, 0 / set r8, 0 / set r9, 0 / L: / add r9, r8, r9 / addi r8, r8, 1 / blt r8, r0, L / mov r0, r9 / ret

- Right: one `+`, on `set r10, 0`, and one edited block, as it prints if that's `set r10, 7`. The ticket and NOTES.md say that a swapped `add` gets no `-` and `+`, and doesn't make its block edited.
- Seen: the `+` is on `set r9, 0`, and all three blocks are edited. The `add`, `addi`, `blt` and `mov` each get a `-` and a `+`, as in `- addi r8, r8, 1` and `+ addi r8, r8, 1`. The function's verdict is right.

**3. Renaming the register that an edited instruction writes makes a later block look edited.** Both builds begin with `entry f / function f`.

    old: mov r8, r0 / addi r8, r8, 1 / beq r1, r2, L / add r0, r8, r1 / L: / ret
    new: mov r8, r0 / addi r9, r8, 2 / beq r1, r2, L / add r0, r1, r9 / L: / ret

- Right: only the `addi` is marked, as it is when the new build keeps r8. The `add` was only renamed and swapped, and by rules 4 and 12 neither is an edit.
- Seen: a second edited block, with `- add r0, r8, r1` and `+ add r0, r1, r9`. The function's verdict is right.

### For the owner to decide

**A. Should a release pass when twins that it can reach were rewired?** NOTES.md lets them pass once any other change is found. This is the one way that I found to get an unmeant change of behavior past a correct `--expect` file. Here `.a` and `.b` each count in a byte of their own:

    function .a / addr r8, .x / load r0, r8, 0 / addi r0, r0, 1 / store r0, r8, 0 / ret
    function .b / addr r8, .y / load r0, r8, 0 / addi r0, r0, 1 / store r0, r8, 0 / ret
    data .x 0 / data .y 0

The meant fix turns `main` from `set r1, 1 / call .a / set r1, 2 / call .b / ret` into `set r1, 3 / call .a / set r1, 4 / call .b / set r1, 5 / call .a / set r1, 6 / ret`. By mistake, the new `.b` also uses `.x`, so the two share a counter. With `edited main`, it prints "Everything is as expected." and exits with 0. Without `--expect`, it calls `.a` and `.b` "all identical".

**B. Should a swapped `sub` be shown when both of its inputs were edited too?** Take `muli r8, r0, 3 / muli r9, r1, 5 / beq r2, r3, L / sub r0, r8, r9 / L: / ret`, make the constants 4 and 6, and swap the `sub`'s last two registers. The function is edited, but only the `muli`s are marked, and `--all` calls the `sub`'s block unchanged. A reader would think that just two constants changed. If only one constant changes, the `sub` is marked.

**C. Should `inside` refuse a name that neither build has?** README.md says that it stands for nothing. So `inside a # but not b` and `inside a // not b` still let a change to `b` through, as `;` did before the ticket.

**D. Should data with different names be paired by size alone?** If an unused `data key 1 2 3 4` goes and an unused `data banner 9 9 9 9` comes, that's one edit. So `edited key` passes, though `key` is gone.

### Tried, with nothing found
- 40,000 random small builds with twins, data, repeated names and code that never runs. Moving, renaming, swapping and stripping names always gave "Nothing changed." After random edits, nothing panicked, everything was counted once, and each edited pair showed a difference. Neither the layout nor which build came first changed the pairs.
- About 60,000 single known edits to more ordinary programs. Three listed an untouched function, each after a call was added or dropped. The one that I looked into is bug 1.
- Rewritten blocks of 200,000 steps, 100,000 blocks in a function, 50 MB of data and 50,000 lookalikes each took under a second. 50,000 `inside` lines took 3.3 s. A 2 GiB image works.
- Every cut and every flipped bit of a small file, a pipe, a link, a folder and a full disk. `--expect` files with a byte-order mark, CR LF, UTF-16, no lines and very long addresses.
- The open question in NOTES.md, its example for rule 8, a redirected call that never runs, and uncalled lookalikes that trade constants. Each does what NOTES.md says.

## 2027-01-07, a second review, at d2f4b52

The code is as it was above. This review looked at fixes of more than one edit, the command line and the assembler. Its bugs and questions carry on from the numbers above. Each build begins with `entry main / function main`.

### Bugs, worst first

**4. An edited function loses its partner to an unrelated new one, though every call site is against that. All its untouched callers are then listed as edited.** Both builds have `function a / call .f / ret`, and the same for `b` and `c`, after `main`.

    old main: call a / call b / call c / ret
    new main: call a / call b / call c / call .g / ret
    old: function .f / load r0, r0, 4 / ret
    new: function .f / load r0, r0, 4 / addi r0, r0, 1 / ret / function .g / load r0, r0, 64 / ret

- Right: `main` and `.f` are edited and `.g` is added, so `edited main / edited 0x50 / added 0x70` passes. It does if `.g` has `muli` for `load`. README.md says that the matching is done again "if most of a function's call sites are against its partner". NOTES.md says that only a name or a distinctive fingerprint outweighs the sites, and that an edit to a callee isn't one to its callers.
- Seen: the old `.f` is paired with `.g` "by its shape". `a`, `b` and `c` are edited, and the new `.f` is added, so the real fix isn't shown. `--expect` gives 4 unexpected changes, and exits with 1. Yet if the new `c` calls `.g`, `.f` is paired rightly: two sites against one win, and three against none lose.
- With 50,000 functions, of which 1,000 call `.f`, the same fix lists 1,002 as edited, and not 2.
- Data only needs the same size. Take `addr r0, .x / addr r1, .y / ret / data .x 1 2 3 / data .y 4 5 6 7`, and add a `0` to the end of each. They're paired crosswise, and the untouched `main` is edited. Making one string longer while adding other data of its old size also edits all the string's users.

**5. The same fix in two copies of a function makes them ambiguous, though each has its own untouched, named caller.** Both builds go on with `call a / call b / ret / function a / call .f / ret / function b / call .g / ret`. In the old one, `.f` and `.g` are each `load r0, r0, 4 / ret`. In the new one, each is `load r0, r0, 4 / andi r0, r0, 127 / ret`.
- Right: two edited functions, and `inside a / inside b` passes. The calls in `a` and `b` decide the match, and nothing is against them. With five copies, each is paired rightly.
- Seen: one ambiguous group "with a change among them", and no listing of the fix. Both lines match nothing, and it exits with 1. `edited` lines can't allow it either. Copies of 300 instructions do the same, and so do `data .x 1 / data .y 2` when each gains a `0`.
- It can also mark an untouched caller. Take `call .a / call .b / ret / function .a / load r0, r0, 4 / ret / function .b / load r0, r0, 8 / ret`. Put `addi r0, r0, 1` after `.a`'s `load`, and drop `.b`'s. Then `main` is edited, the new `.a` is added, and the other three are ambiguous.

**6. Changing only names is reported as three edits, if a name is repeated.** The format allows that, as for two files' private functions. The assembler doesn't, so assemble this and then replace the bytes `iniT` with `init`:

    call init / call X / call Y / ret / function init / ret
    function X / set r0, 2 / ret / function Y / set r0, 3 / ret

In the old build X is `iniT` and Y is `setup`. In the new one X is `start` and Y is `iniT`.
- Right: "Nothing changed." The images are the same, byte for byte. NOTES.md says that changing a name isn't an edit, and only says that a name makes a pair if it's unique in both builds.
- Seen: the old X is paired with the new Y "by its name", and the old Y with the new X. Both show a changed constant, `main` is edited, and it exits with 1.

### For the owner to decide

**E. Should a second `--expect` be refused?** Only the last file is checked, with no warning. With identical builds, `--expect examples/meant.txt --expect EMPTY` says "Everything is as expected." and exits with 0, though none of the first file's changes was made.

**F. Is this within the limit on code that never runs?** In `ret / addi r0, r0, 1 / store r0, r1, 0 / jump J / addi r0, r0, 2 / mul r0, r0, r0 / J: / ret`, trade the 1 and the 2, and it says "Nothing changed." NOTES.md allows that for parts that are alike but for their constants, and these two only begin alike. With `ret` for `jump J`, it's an edit. It can't change what the program does.

### Also tried
- 60,000 small programs with one to three known edits, and no calls added or dropped. Every single edit was reported exactly, no edited function or data went unlisted, and nothing panicked. About 100 with two or three edits were paired wrongly or left ambiguous. Most of those that I read are bug 5.
- 40,000 functions of several blocks, using only r0 to r2, with one or two edits. One edit was always marked exactly. With two, 15 had extra marks, as when an edited block is paired with another of its old shape, like the function in bug 4.
- Nothing found in the command line (missing, empty and repeated arguments, `-`, a closed output, a name that isn't UTF-8), apart from E, or in the assembler (limits of numbers, registers, padding and offsets).
- Nothing slow. Blocks of 300,000 steps with only 2 to 200 different ones, 100,000 alike blocks in a tangle, live or dead, a caller of 50,000 twins, and 50,000 functions with one name each took under half a second.
