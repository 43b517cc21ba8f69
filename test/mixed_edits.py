#!/usr/bin/env python3
# Runs the built program, $PROGRAM, on 50,000 functions with edits of several kinds at once. Changed
# calls make it match the builds again, perhaps several times.
from large import COUNT, HUB, call, is_lookalike, listed_in, ordinary_program, rng, run_program
from large import with_new_constant, with_new_step


def with_first_call(code):
    return [call(rng.randrange(COUNT)), *code]


def with_last_call(code):
    return [*code[:-1], call(rng.randrange(COUNT)), code[-1]]


# The hub has callers enough to keep its partner. A lookalike has no call, so it gains one.
def with_other_call(code):
    if call(HUB) not in code:
        return with_last_call(code)
    return [call(rng.randrange(HUB + 1, COUNT)) if step == call(HUB) else step for step in code]


def with_changed_call(code):
    return rng.choice((with_first_call, with_last_call, with_other_call))(code)


# Returns the processor time. An edited lookalike may be ambiguous if its caller's calls changed
# too, so only the other functions have an exact answer.
def check_mixed_edits(count):
    program = ordinary_program()
    fixed, edited = list(program), rng.sample(range(COUNT), count)
    for at, n in enumerate(edited):
        fixed[n] = (with_new_constant, with_new_step, with_changed_call)[at % 3](program[n])
    run = run_program(f"{count} changed constants, steps and calls", program, fixed, 1)

    found = listed_in(run)
    listed = {pair for pair in found["edited"] if not all(map(is_lookalike, pair))}
    assert listed == {(n, n) for n in edited if not is_lookalike(n)}, count
    assert all(map(is_lookalike, found["removed"] | found["added"])), count
    return run.cost


# The many edits usually cost two to four times as much as the few.
few, many = check_mixed_edits(20), check_mixed_edits(10_000)
assert many < 15 * few, (few, many)
