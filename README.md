# builddiff

Before a release team ships a small fix, it wants to know that nothing else changed. Comparing the bytes of two builds doesn't help, since one edit shifts addresses and renames registers everywhere. builddiff reads two builds for an invented machine, pairs up their functions and data, and lists only what was really added, removed or edited.

The builds have few names, so most pairs have to be worked out. This page uses a few words for that:
- An old function and the new one that it became are a *pair*, and each is the other's *partner*. Data is paired too.
- A *site*, or call site, is a place in a function that calls something or takes its address. If a paired function has the same site in both builds, that's evidence that the two things it leads to are partners.
- *Twins* are functions with the same code, whose calls and addresses lead to the same things or to twins. Pieces of data with the same bytes are twins too.
- Candidates are *ambiguous* when the evidence doesn't say which is whose partner. The report lists them together, and doesn't guess. *Identical twins* are ambiguous candidates that are all alike and as many as before, and that don't count as a change.

## Comparing two builds
Run these from the top of the project. They build the program, assemble two small builds and compare them.

    stet build
    tmp/main assemble examples/old.s > tmp/old.bin
    tmp/main assemble examples/new.s > tmp/new.bin
    tmp/main compare tmp/old.bin tmp/new.bin

The last command prints this report. The fix was meant to add the call of `at_least_zero`, but the second edit shows that a tax rate also went from 19 to 20.

    edited function 0x0018 -> 0x0098, paired by resemblance
      edited block 0x0018 -> 0x0098
          0x00a8  load r10, r11, 0
          0x00b0  sub r0, r0, r10
        + 0x00b8  call 0x00c8 <at_least_zero>
          0x00c0  ret
    edited function 0x0040 -> 0x0070, paired by its shape and where it's used
      edited block 0x0040 -> 0x0070
        - 0x0040  muli r8, r0, 19
        + 0x0070  muli r12, r0, 20
          0x0078  shri r13, r12, 7
          0x0080  add r0, r0, r13
    removed function 0x0088 <debug_dump>
    added function 0x00c8 <at_least_zero>
    ambiguous function candidates, all identical
      old 0x0098
      old 0x00a0
      new 0x0040
      new 0x00e0

    old functions: 7 = 2 unchanged + 2 edited + 1 removed + 2 ambiguous
    new functions: 7 = 2 unchanged + 2 edited + 1 added + 2 ambiguous
    old data: 1 = 1 unchanged + 0 edited + 0 removed + 0 ambiguous
    new data: 1 = 1 unchanged + 0 edited + 0 added + 0 ambiguous
    The builds differ.

`compare` exits with 0 if nothing changed, 1 if something did, and 2 if a file can't be read or isn't valid, or the report can't be written. A pipe that's closed early ends it with 141. With `--all`, it lists what's unchanged too.

It ignores shifted addresses, reordered blocks and renamed registers. It also ignores the order of the two registers that `add`, `mul`, `and`, `or` and `xor` read, and of the two that `beq` and `bne` compare. So `add r0, r1, r2` is the same code as `add r0, r2, r1`. Order matters in every other instruction, and regrouping a sum is an edit.

## Checking a release
Write down what you meant to change, as in [meant.txt](examples/meant.txt), and have that checked. Here `grep` leaves out the details of each change.

    tmp/main compare tmp/old.bin tmp/new.bin --expect examples/meant.txt | grep -v '^ '

That catches the edit that nobody asked for:

    unexpected: edited function 0x0040 -> 0x0070, paired by its shape and where it's used
    line 2 allows: edited function 0x0018 -> 0x0098, paired by resemblance
    line 4 allows: removed function 0x0088 <debug_dump>
    line 3 allows: added function 0x00c8 <at_least_zero>

    old functions: 7 = 2 unchanged + 2 edited + 1 removed + 2 ambiguous
    new functions: 7 = 2 unchanged + 2 edited + 1 added + 2 ambiguous
    old data: 1 = 1 unchanged + 0 edited + 0 removed + 0 ambiguous
    new data: 1 = 1 unchanged + 0 edited + 0 added + 0 ambiguous
    changes: 4 = 3 allowed + 1 unexpected
    The builds aren't as expected.

Each line of the file has one of these forms.

| A line | Allows |
|-|-|
| `edited X`, `removed X` | just that verdict on X in the old build, so never an ambiguous one |
| `added X` | the same, with X in the new build |
| `inside NAME…` | any change, even an ambiguous one, whose functions or data all lie in this line's area |

X is a name, or `0x` and the hex address where a function or data starts. One that a build lacks stands for nothing there. A `;` anywhere begins a comment that runs to the end of its line, so a name with a `;` in it can't be given. **`#` and `//` don't begin comments.** After `inside` they're read as names, so `inside a # but not b` allows a change to `b`. Lines with no words are skipped. No line allows a different entry point.

In each build, a line's *area* is whatever has one of its names, and their *helpers*. Those are the largest set of unnamed functions and data that the named ones lead to, directly or through other helpers, and that nothing outside the area uses. A use is a call, or taking an address, in code that can be reached from its function's start. The entry point is never a helper. So to allow a change to what `a` and `b` share, write `inside a b` on one line.

The report lists the unexpected changes, then the allowed ones with the first line that allows each, and then the lines that matched nothing. Identical twins are only listed with `--all`, like what's unchanged.

Twins count as an ambiguous change, though they're all alike, if the program can get to any of them, in either build, and they call or address anything ambiguous. One of them might have started to use another's data, and that wouldn't show. **This can stop a release whose twins are untouched,** as when a fix starts to call two equal functions that each have their own zero byte. `inside` can allow that, like any ambiguous change, if the twins lie in its area in both builds.

With `--expect`, the program exits with 0 if every change is allowed and every line allows some change, and otherwise with 1. It exits with 2 and no report if `--expect` is given twice, if the file can't be read, if a line has none of these forms, or if several things have a line's name in a build where it's looked up.

## How long it takes
These times are for two builds of 50,000 functions, of up to 15 MB each, on four cores. They need 200 to 270 MB of memory.

| What differs | Time |
|-|-|
| Everything was moved, and nothing was edited | 0.5 s |
| There are 20 changed constants, instructions and calls | 0.5 to 1 s |
| There are 10,000 of those | 1 to 4.5 s |
| Every function has one new instruction | 1.5 s |
| There are 500 changed constants, and `--expect` has 500 lines | 0.6 to 1.2 s |

Mixed edits vary the most. Changed calls can make the sites contradict a pair, and the builds are then matched again, perhaps several times.

## How it pairs functions
1. Each function is put in a normal form, with no layout, addresses or choice of registers, and with a fixed order for the registers whose order is ignored. Its *shape* is that form without the constants. Its *fingerprint* is a hash of the form, and is *distinctive* if no other function in either build has that shape, apart from its partner.
2. Names and distinctive fingerprints give the first pairs, which spread through callers and callees.
3. What's left is paired by resemblance, which is found through rare features, or else by where it's used.
4. If most of a function's call sites are against its partner, the matching is done again, with the partner that they vote for. Equal code breaks a tie. Sites that all agree beat shape, size and resemblance, but not equal code.
5. Candidates that the evidence doesn't tell apart are listed together as ambiguous, along with any copy of one that's left over.
6. Each pair is judged by its code, and not by hashes. An edited pair's blocks go through the same matcher, and their instructions are lined up.

To read the code, start at src/main.stet. src/stages.stet runs steps 2 to 5, and src/judgment.stet gives the verdicts. [NOTES.md](NOTES.md) has the exact rules, and the known limits.

## The machine
The machine has 32 registers of 32 bits. r0 to r7 carry arguments and results, so they can't be renamed. r8 to r31 are private to each call, and start at zero. A program gets the addresses of functions and data only from `addr`, doesn't depend on their values, and only loads and stores inside the data whose address it took. Data holds no addresses. The tops of [machine.stet](src/machine.stet) and [executable.stet](src/executable.stet) give the encoding and the file's format.

| Assembly | Meaning |
|-|-|
| `set a, N`, `mov a, b` | a = N, a = b |
| `add sub mul and or xor` with `a, b, c` | a = b op c |
| `addi muli andi shli shri` with `a, b, N` | a = b op N |
| `load a, b, N`, `store a, b, N` | read or write the byte at b + N |
| `addr a, NAME`, `addr a, NAME+N` | a = the address of a function, or one in some data |
| `call NAME`, `callr a`, `ret`, `nop` | call, call the address in a, return, do nothing |
| `jump L`, `beq bne blt bge` with `a, b, L` | go to the line `L:` of this function, always or if a =, ≠, < or ≥ b |
| `function NAME`, `data NAME BYTE…` | begin a function, define data. A name that begins with a dot is left out of the executable |
| `entry NAME`, `pad N`, `; …` | the function to start in, N bytes of padding, a comment |

## What's proved
`stet prove` checks the statements below for every possible input. They hold for every run that ends without a panic, which is a stop on finding a bug in the program. That a valid build is accepted, and that a comparison ends without one, are only tested.

- **Reading.** A file gives as many symbols as its header says, each with its own bytes of the image, and every other byte is zero. Decoding an instruction loses no bit. Neither can panic. Reading each symbol's name, kind and place from the table is only tested.
- **Nothing drops out of a function.** Every instruction but a nop or a jump is kept in the normal form, with its operation, its whole constant and its use of r0 to r7. The blocks lead just where the machine would go, whichever way each test turns out, so nothing that can run is set aside. Each call and address that can run is tied to the symbol and offset that it names.
- **Swapped registers.** Taken by itself, an instruction loses the order of two registers only if it's an `add`, `mul`, `and`, `or`, `xor`, `beq` or `bne`, and then it always does. The register that's written never trades places.
- **Everything is counted once.** Every function and piece of data of both builds is in exactly one *group*: alone, in a pair, or among ambiguous candidates. So none has two partners. That the matcher never tries to place one twice is checked on every call.
- **Verdicts.** A pair is edited just when its normal forms or its bytes of data differ, or one of its calls or addresses leads to a different group. A group from one build alone is removed or added, and one with more than two candidates from both is ambiguous. Those pass as identical twins only if none differs from another in those ways, and there are as many as before.
- **Twins.** Code that either build can get to from its entry point, and that isn't listed as a change, never calls or addresses twins that pass as identical. Twins that it can get to never pass if they call or address anything ambiguous. That other twins do pass is only tested.
- **"Nothing changed."** Without `--expect`, that's the last line, and the exit code is 0, only if everything has a copy in the other build, the builds start in partners, and each call and address that they can get to from there leads to partners again. So this answer never mixes up twins. That's checked on every call, without trusting the matcher. Any other comparison ends with "The builds differ." and 1, and trouble gives 2.
- **"Everything is as expected."** With `--expect`, that's the last line, and the exit code is 0, just when every change that was found is allowed by some line, every line allows some change, and the entry point is the same. With no lines, that's just when it would say "Nothing changed." The file has no say in the pairs or the verdicts. Each name and address is tied to what has it in the right build. Parsing the lines and their comments, and refusing a second file or a name that several things have, are only tested.
- **Areas.** `inside` never allows a change that was found in something with another name, in an unnamed entry point, or in unnamed code or data that something outside its area uses, in either build. That's checked on every call. That an area has all of its helpers, and only those that its names lead to, is only tested.

What the proofs leave out:
- **They stop at normal forms.** They don't say that equal ones compute the same values, or that moved code gets an equal one. How r8 to r31 are followed through a function is only tested. So for those registers, it's only tested that renaming them or swapping them in an `add` is no edit, and that swapping them in a `sub` is one.
- **Code that never runs is compared loosely.** Its r8 to r31, and where its calls and addresses lead, aren't compared at all. Nothing is proved about its order, so the proofs allow its constants to trade places.
- **They don't say that the right things are paired,** or that the right blocks and lines of an edited function are marked. Both are only tested, and NOTES.md lists the limits of each.

## What's only tested
`stet test --scripts` runs the tests. The statements below are tried on random programs, which use every operation, are full of twins and lookalikes, and are laid out at random. Each names the file in src/ that has its tests.
- Moving code and renaming registers is never an edit (moves.tests), and never changes which functions are paired (pairing.tests).
- Swapping the registers whose order is ignored, in either build, changes nothing in the report but how those instructions are printed (swaps.tests).
- Flipping any bit of a constant is always reported. If that's a function's only edit, and its code can run, that instruction alone is marked (constants.tests).
- Trading two constants in code that never runs is reported too, within the limits in NOTES.md (dead_code.tests).
- Builds that are said to be the same run alike from their entry points in a separate interpreter, even after twins are rewired or a bit of the file is flipped. So do functions that are reported as the same, one at a time (runs.tests).
- Twins pass as identical unless a run could use them in a new pattern (identical_twins.tests).
- A name makes a pair (pairing.tests). The majority of call sites wins, equal code breaks a tie, and any other tie is ambiguous (majority.tests).
- Edited functions and data are paired by their sites, at any depth, though others have their old shape or size, or got the same fix (lookalikes.tests, with examples in agreement.tests).
- A caller whose call was sent to different code is reported as edited, if a paired function still calls the old callee. NOTES.md has the limits of that among unnamed lookalikes (redirects.tests).
- Inverting a test, adding or dropping a call, or moving one to another block, doesn't make the caller's untouched callees look edited, unless the caller keeps its shape (sites.tests). Nor does adding or dropping a call of wrappers that only differ in where they lead (lookalikes.tests).
- Moving uses among equal copies doesn't make one of them added or removed, within the limits in NOTES.md (lookalikes.tests, with examples in spares.tests).
- The rest of the report follows the groups (report.tests). Each edited pair shows a difference, and each of its blocks is aligned once (listing.tests).

Every run of three `add`s and `sub`s that read four private registers is checked against a model that tries every renaming (src/body.tests).

On small random releases, the whole report of `--expect`, totals included, is compared with that of a model that tries every set of helpers (src/releases.tests). src/expected_changes.tests and src/inside.tests have examples of it, and src/main.tests tries the commands and their exit codes.

test/large.py runs the built program on 50,000 functions, including long chains of twins, call sites that tie everywhere or agree against shapes, swapped registers and builds with nothing in common. It checks the answers, and that no kind of input costs far more than the rest. It also checks releases of that size against 500 lines, some of which lead to a million calls. test/mixed_edits.py checks builds of that size with 20 and with 10,000 edits of several kinds.
