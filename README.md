# builddiff

Shows what really changed between two builds for an invented machine. It pairs up their functions, data and blocks, ignoring shifted addresses, reordered blocks and renamed registers, and lists what was added, removed or edited. Two builds of 50,000 functions (15 MB each) take about 0.4 s and 210 MB on four cores, or 1.3 s if every function was edited.

    stet build
    tmp/main assemble examples/old.s > tmp/old.bin
    tmp/main assemble examples/new.s > tmp/new.bin
    tmp/main compare tmp/old.bin tmp/new.bin

The fix in that example comes with an edit that nobody asked for. This is from [its report](examples/report.txt):

    edited function 0x0040 -> 0x0070, paired by its shape and where it's used
      edited block 0x0040 -> 0x0070
        - 0x0040  muli r8, r0, 19
        + 0x0070  muli r12, r0, 20

`compare` exits with 0 if nothing changed, 1 if something did, and 2 if a file can't be read or isn't valid. With `--all`, it lists what's unchanged too.

## How it pairs them
1. Each function is put in a normal form, with no layout, addresses or choice of registers. Its *shape* is that form without the constants.
2. Names and distinctive fingerprints give the first pairs, which spread through callers and callees.
3. What's left is paired by resemblance, found through rare features, or else by where it's used.
4. If most of a function's call sites are against its partner, the matching is done again, with the partner that they vote for.
5. Candidates that the evidence doesn't tell apart are listed together as ambiguous.
6. Each pair is judged by its code, and not by hashes. An edited pair's blocks go through the same matcher, and their instructions are lined up.

## The machine
It has 32 registers of 32 bits. r0 to r7 carry arguments and results, so they can't be renamed. r8 to r31 are private to each call, and start at zero. A program gets the addresses of functions and data only from `addr`, and doesn't depend on their values. Data holds no addresses. The tops of [machine.stet](src/machine.stet) and [executable.stet](src/executable.stet) give the encoding and the file's format.

| Assembly | Meaning |
|-|-|
| `set a, N`, `mov a, b` | a = N, a = b |
| `add sub mul and or xor` with `a, b, c` | a = b op c |
| `addi muli andi shli shri` with `a, b, N` | a = b op N |
| `load a, b, N`, `store a, b, N` | read or write the byte at b + N |
| `addr a, NAME`, `addr a, NAME+N` | a = the address of a function, or one in some data |
| `call NAME`, `callr a`, `ret`, `nop` | call, call the address in a, return, do nothing |
| `jump L`, `beq bne blt bge` with `a, b, L` | go to the line `L:` of this function, always or if a =, ≠, < or ≥ b |
| `function NAME`, `data NAME BYTE…` | begin a function, define data. A name that begins with a dot is left out of the executable |
| `entry NAME`, `pad N`, `; …` | the function to start in, N bytes of padding, a comment |

## What's proved
- The matcher puts every function and piece of data of the two loaded builds in exactly one entry, so none has two partners. That it never tries to enter one twice is checked on every call. That the printed report follows the entries is only tested.
- An entry with more than two candidates, from both builds, is always judged ambiguous. Finding the candidates is only tested.
- An entry is never judged unchanged or identical if its normal forms differ in any step, constant or branch, or its data in any byte. Turning one instruction into a step keeps its constant. The rest of making a normal form is only tested.
- Decoding an instruction loses no bit. Neither that nor reading a file's header and symbols can panic.

## What's only tested
On random programs, full of twins and laid out at random (src/rules.tests):
- Moving code and renaming registers is never an edit, and never changes which functions are paired.
- A changed constant is always reported.
- Functions that are reported as the same behave alike in a separate interpreter.
- Each edited pair shows a difference, and each of its blocks is aligned once.

test/large.py runs the built program on 50,000 functions, including long chains of twins and builds with nothing in common, and checks the answers.
