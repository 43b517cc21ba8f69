#!/usr/bin/env python3
# Runs the built program, $PROGRAM, on builds of 50,000 functions. They're written from the format's
# description, without the program's assembler. Most are shaped to make a naive matcher quadratic.
import collections
import functools
import gc
import itertools
import os
import random
import resource
import statistics
import struct
import subprocess
import time

COUNT = 50_000
HUB = 5  # the function that most of the ordinary program calls
RET, SET, MOV, SUB, ADDI, MULI, STORE, CALL, BEQ, BLT = 1, 2, 3, 5, 10, 11, 16, 18, 21, 23
ADD, MUL, AND, OR, XOR, BNE = 4, 6, 7, 8, 9, 22
OPERANDS = list(itertools.product((0, 1, 2, 8, 9, 10, 11, 12), repeat=3))
rng = random.Random(1)
instruction = struct.Struct("<4Bi").pack
costs = {}  # each comparison's processor time, for each byte of its builds
gc.disable()  # Collecting among millions of tuples would take longer than making them.


# A function is a list of (op, a, b, c, value), where a call's value is its callee's number. This
# shuffles the functions and renames their registers, and returns each address's function. The
# functions whose numbers are in `named` are called f0, f1 and so on.
def write_build(path, functions, named=()):
    order = rng.sample(range(len(functions)), len(functions))
    addresses, size = {}, 0
    for number in order:
        addresses[number] = size
        size += 8 * len(functions[number])

    table, image = [], []
    for number in order:
        start, code = addresses[number], functions[number]
        name = b"f%d" % number if number in named else b""
        table.append(struct.pack("<IIBH", start, 8 * len(code), 0, len(name)) + name)
        turn = rng.randrange(24)
        names = [*range(8), *range(8 + turn, 32), *range(8, 8 + turn)]
        for at, (op, a, b, c, value) in enumerate(code):
            if op == CALL:
                value = addresses[value] - start - 8 * at
            image.append(instruction(op, names[a], names[b], names[c], value))

    with open(path, "wb") as file:
        file.write(b"WCB1" + struct.pack("<III", addresses[0], len(functions), size))
        file.write(b"".join(table + image))
    return {address: number for number, address in addresses.items()}


def processor_time():
    usage = resource.getrusage(resource.RUSAGE_CHILDREN)
    return usage.ru_utime + usage.ru_stime


# `olds` and `news` give each address's function, and `cost` is in seconds of processor time.
Run = collections.namedtuple("Run", "report olds news cost size")


# Compares two builds, and checks the exit code. If there are `lines`, they're given to --expect.
def run_program(title, before, after, exit_code, named=(), lines=None):
    olds, news = write_build("old", before, named), write_build("new", after, named)
    command = [os.environ["PROGRAM"], "compare", "old", "new"]
    if lines is not None:
        with open("meant", "w") as file:
            file.write("\n".join(lines))
        command += ["--expect", "meant"]

    start, used = time.monotonic(), processor_time()
    run = subprocess.run(command, capture_output=True, text=True, timeout=60)
    cost = processor_time() - used
    print(f"{title}: {time.monotonic() - start:.2f} s, {cost:.2f} s of processor time")
    assert run.returncode == exit_code, (title, run.returncode, run.stderr)
    return Run(run.stdout, olds, news, cost, os.path.getsize("old") + os.path.getsize("new"))


# Returns the functions that the report lists under each verdict, and the number that are ambiguous.
def listed_in(run):
    found = {"edited": set(), "removed": set(), "added": set(), "ambiguous": 0}
    for line in run.report.splitlines():
        words = line.replace(",", "").split()
        if line.startswith("edited function"):
            found["edited"].add((run.olds[int(words[2], 16)], run.news[int(words[4], 16)]))
        elif line.startswith("removed function"):
            found["removed"].add(run.olds[int(words[2], 16)])
        elif line.startswith("added function"):
            found["added"].add(run.news[int(words[2], 16)])
        elif line.startswith(("  old ", "  new ")):
            found["ambiguous"] += 1
    return found


# Expects the report to list just these. The ambiguous ones are only a change if there's a conflict.
def check(title, before, after, edited=(), removed=(), added=(), ambiguous=0, has_conflict=False):
    run = run_program(title, before, after, 1 if edited or removed or added or has_conflict else 0)
    costs[title] = run.cost / run.size
    found = listed_in(run)
    expected = {
        "edited": {(n, n) for n in edited},
        "removed": set(removed),
        "added": set(added),
        "ambiguous": ambiguous,
    }
    for verdict in expected:
        assert found[verdict] == expected[verdict], (title, verdict, str(found[verdict])[:500])


# Checks a release against some lines, and expects these counts of changes and of idle lines.
def check_release(title, before, after, named, lines, allowed, unexpected=0, idle=0):
    run = run_program(title, before, after, 1 if unexpected or idle else 0, named, lines)
    count = f"changes: {allowed + unexpected} = {allowed} allowed + {unexpected} unexpected"
    assert run.report.splitlines()[-2] == count, (title, run.report[-500:])
    assert run.report.count(" matched nothing: ") == idle, title
    assert run.cost < 8, (title, run.cost)


def call(number):
    return (CALL, 0, 0, 0, number)


def leaf(constant, *callees):
    return [(ADDI, 0, 0, 0, constant), *map(call, callees), (RET, 0, 0, 0, 0)]


def random_function(size, callees):
    code = [(MULI, 8, 0, 0, rng.randrange(1 << 20))]
    for at in range(1, size):
        op = rng.choice((SET, MOV, SUB, ADDI, ADDI, MULI, STORE, BLT))
        a, b, c = rng.choice(OPERANDS)
        if op == BLT:
            code.append((op, a, b, 0, rng.randint(-at, size - at)))
        else:
            value = 0 if op in (MOV, SUB) else rng.getrandbits(8)
            code.append((op, a, 0 if op == SET else b, c if op == SUB else 0, value))
    return code + [*map(call, callees), (RET, 0, 0, 0, 0)]


def with_new_constant(code):
    return [(*code[0][:4], code[0][4] + 1), *code[1:]]


def with_new_step(code):
    return [(SET, 5, 0, 0, 77), *code]


def with_edits(functions, numbers):
    return [with_new_constant(code) if n in numbers else code for n, code in enumerate(functions)]


# Turns subtractions into sums and the like, and tests of order into tests for equality.
def with_sums(code):
    kinds = {SUB: (ADD, MUL, AND, OR, XOR), BLT: (BEQ, BNE)}
    return [(rng.choice(kinds[step[0]]), *step[1:]) if step[0] in kinds else step for step in code]


def with_swaps(code, share):
    swapped = list(code)
    for at, (op, a, b, c, value) in enumerate(code):
        if op in (ADD, MUL, AND, OR, XOR) and rng.random() < share:
            swapped[at] = (op, a, c, b, value)
        elif op in (BEQ, BNE) and rng.random() < share:
            swapped[at] = (op, b, a, c, value)
    return swapped


def is_lookalike(n):
    return n > COUNT // 2 and n % 3 == 0


# Function n calls 2n + 1, 2n + 2 and a hub. A third of those at the bottom are small lookalikes.
@functools.cache
def ordinary_program():
    def callees(n):
        return [m for m in (2 * n + 1, 2 * n + 2, HUB) if m < COUNT]

    return [
        leaf(n % 7) if is_lookalike(n) else random_function(rng.randint(10, 70), callees(n))
        for n in range(COUNT)
    ]


def chain_of_twins():
    return [leaf(0, n + 1) for n in range(COUNT - 1)] + [leaf(0)]


@functools.cache
def giant_function():
    return random_function(1_000_000, [])


# A function that its constant tells from all the others.
def caller(constant, *callees):
    return [(MULI, 8, 0, 0, constant), *leaf(0, *callees)]


def test_ordinary_edits():
    program = ordinary_program()
    check("only moved", program, program)

    fixed = list(program)
    edited = rng.sample(range(COUNT), 200)
    for at, n in enumerate(edited):
        fixed[n] = (with_new_constant, with_new_step)[at % 2](program[n])
    gone, fresh = random_function(30, [HUB]), random_function(30, [HUB])
    check("a small fix", program + [gone], fixed + [fresh], edited, [COUNT], [COUNT])
    check("every function edited", program, list(map(with_new_step, program)), range(COUNT))


def test_functions_with_no_calls():
    islands = [random_function(20, []) for _ in range(COUNT)]
    check("edited, with no calls", islands, list(map(with_new_step, islands)), range(COUNT))
    others = [islands[0]] + [random_function(20, []) for _ in range(1, COUNT)]
    check("unrelated builds", islands, others, removed=range(1, COUNT), added=range(1, COUNT))


def test_twins():
    chain = chain_of_twins()
    check("a chain of twins", chain, chain[:777] + [leaf(1, 778)] + chain[778:], [777])

    half = COUNT // 2
    chains = [leaf(1)] + [leaf(0, n + 1) if n % half else leaf(0) for n in range(1, COUNT + 1)]
    check("two equal chains that nothing calls", chains, chains, ambiguous=2 * COUNT)

    twins = [leaf(1)] + [leaf(0)] * COUNT
    check("twins that nothing calls", twins, twins, ambiguous=2 * COUNT)

    fan = [leaf(1, *range(1, COUNT))] + [leaf(0)] * (COUNT - 1)
    check("one caller of all the twins", fan, fan[:9] + [leaf(2)] + fan[10:], [9])


# Four callers of one twin. In the new build it's edited, and the first of them calls the other twin.
def test_sites_that_disagree():
    def election(n, first_callee, callee_code):
        callees = [n + 4 + first_callee, n + 4, n + 4, n + 4]
        return [caller(n + k, callee) for k, callee in enumerate(callees)] + [callee_code, leaf(n)]

    groups = range(0, COUNT, 6)
    before = [code for n in groups for code in election(n, 0, leaf(n))]
    after = [code for n in groups for code in election(n, 1, with_new_step(leaf(n)))]
    edited = [n + k for n in groups for k in (0, 4)]
    check("call sites that disagree everywhere", before, after, edited)


# Two callers of a wrapper. In the new build, the second of them calls a new function.
def test_sites_that_tie():
    def tie(n, last_callee):
        return [caller(n, n + 2), caller(n + 1, last_callee), leaf(0, n + 3), leaf(n)]

    groups = range(0, COUNT, 4)
    before = [code for n in groups for code in tie(n, n + 2)]
    after = [code for n in groups for code in tie(n, COUNT + n // 4)]

    # Half of the new functions have the old wrapper's instructions, but call something else.
    after += [leaf(0, n + 2) if n % 8 else leaf(-1 - n) for n in groups]
    redirected, added = [n + 1 for n in groups], range(COUNT, len(after))
    check("call sites that tie everywhere", before, after, redirected, added=added)


# Each callee has a shape of its own. In the new build it's longer, and a new function has that shape.
def test_sites_that_agree():
    def callee(n, constant):
        a, b, c, d, e = (n >> shift & 7 for shift in range(0, 15, 3))
        return [(SUB, a, b, c, 0), (ADDI, d, e, 0, constant), (RET, 0, 0, 0, 0)]

    groups = range(COUNT // 2)
    callers = [caller(n, COUNT // 2 + n) for n in groups]
    before = callers + [callee(n, 1) for n in groups]
    after = callers + [with_new_step(callee(n, 1)) for n in groups] + [callee(n, 2) for n in groups]
    edited, added = range(COUNT // 2, COUNT), range(COUNT, len(after))
    check("call sites that agree against shapes everywhere", before, after, edited, added=added)


# Each link of two equal chains gets the same fix, and the two copies resemble each other.
def test_one_fix_down_two_chains():
    links = [leaf(1, 1, 2)]
    for n in range(1, COUNT, 2):
        code = random_function(8, [])[:-1]
        links += [code + (leaf(0, m) if m <= COUNT else leaf(0)) for m in (n + 2, n + 3)]
    fixed = links[:1] + list(map(with_new_step, links[1:]))
    check("the same fix down two equal chains", links, fixed, range(1, len(links)))


# One caller of many wrappers, each of a function of its own, calls the first once more at its end.
def test_wrappers():
    wrappers = range(1, COUNT, 2)
    rest = [code for n in wrappers for code in (leaf(0, n + 1), leaf(n))]
    before, after = [leaf(1, *wrappers)] + rest, [leaf(1, *wrappers, 1)] + rest
    check("one more call among wrappers", before, after, [0])


# Each caller has two equal callees, and in the new build it calls the first twice.
def test_spare_copies():
    groups = range(0, COUNT, 3)
    before = [code for n in groups for code in (caller(n, n + 1, n + 2), leaf(n), leaf(n))]
    after = [code for n in groups for code in (caller(n, n + 1, n + 1), leaf(n), leaf(n))]
    check("spare copies everywhere", before, after, ambiguous=4 * len(groups), has_conflict=True)


# Each name has a subtree of helpers, with one edit in it. The hub is in no area.
def test_separate_areas():
    program, tops = ordinary_program(), range(1000, 1500)
    fixed = with_edits(program, {HUB, *(4 * n + 3 for n in tops)})
    lines = [f"inside f{n}" for n in tops]
    check_release("500 areas", program, fixed, tops, lines, 500, unexpected=1)


# Each name leads to everything, and only the last line has them all.
def test_shared_helpers():
    tops = range(500)
    web = [leaf(n, 500) for n in tops]
    web += [
        leaf(n, min(n + 1, COUNT - 1), *(rng.randrange(500, COUNT) for _ in range(20)))
        for n in range(500, COUNT)
    ]
    lines = [f"inside f{n}" for n in tops[1:]] + ["inside " + " ".join(f"f{n}" for n in tops)]
    fixed = with_edits(web, range(600, COUNT, 100))
    check_release("500 names that share a million calls", web, fixed, tops, lines, 494, idle=499)


def test_everything_allowed():
    chain = chain_of_twins()
    fixed = with_edits(chain, range(COUNT))
    lines = ["inside f0"] * 500
    check_release("500 lines that each allow everything", chain, fixed, [0], lines, COUNT)
    lines = [f"edited f{n}" for n in range(COUNT)]
    check_release("a line for each function", chain, fixed, range(COUNT), lines, COUNT)


def test_one_giant_function():
    giant = giant_function()
    check("one function of a million steps", [giant], [with_new_step(giant)], [0])
    dead = [(RET, 0, 0, 0, 0), *giant]
    check("a million steps that never run", [dead], [[dead[0], *with_new_constant(giant)]], [0])


def test_swaps():
    sums = list(map(with_sums, ordinary_program()))
    edited = rng.sample(range(COUNT), 20)
    fixed = with_edits([with_swaps(code, 0.5) for code in sums], set(edited))
    check("20 edits among swapped registers", sums, fixed, edited)
    giant = with_sums(giant_function())
    check("a million steps, with swaps", [giant], [with_new_step(with_swaps(giant, 0.5))], [0])


# Runs each test_ function, in the order above.
def main():
    for name, test in list(globals().items()):
        if name.startswith("test_"):
            test()

    # Trying every pairing of small twins could fit in the time limit, but would stand out here. The
    # dearest usually costs two or three times the median.
    limit = 15 * statistics.median(costs.values())
    assert all(cost < limit for cost in costs.values()), costs


if __name__ == "__main__":
    main()
