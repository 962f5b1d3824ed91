#!/usr/bin/env python3
"""Has gcc check the page's offsets for drawn structs. Heron is x86-64, and Wren is i386.

It also checks that a reordered Declaration has a note just if gcc refuses it.

Run it from the project's top. It needs a gcc that takes -m32, but links nothing.
"""
import json
import re
import subprocess
import sys
from concurrent.futures import ThreadPoolExecutor

SEEDS = 4000
ORDERS = 1000

PRELUDE = """
typedef _Bool bool;
typedef signed char __s8;
typedef unsigned short __be16;
typedef unsigned uint32_t;
typedef unsigned long long u64;
typedef __SIZE_TYPE__ size_t;
typedef struct { int counter; } atomic_t;
enum state { IDLE };
struct list_head { struct list_head *next, *prev; };
#define N 5
#define OUTSIDE 3
#define MAX(a, b) ((a) > (b) ? (a) : (b))
extern struct { int A, B; } outside;
#define __rcu
#define __aligned(n) __attribute__((aligned(n)))
#define ____cacheline_aligned __aligned(sizeof(long) == 8 ? 64 : 32)
#define IS(x, heron, wren) _Static_assert(x == (sizeof(long) == 8 ? heron : wren), #x)
"""


def errors_in(text, strictness="-w"):
    return "".join(
        subprocess.run(
            ["gcc", bits, "-fsyntax-only", strictness, "-xc", "-"],
            input=PRELUDE + text, capture_output=True, text=True,
        ).stderr
        for bits in ["-m64", "-m32"]
    )


def verdict(seed, texts):
    if not texts:
        return "refused"

    # The page isn't a compiler, and takes some slips that gcc doesn't, as in a function's parameters.
    if seed % 2 == 1 and errors_in(texts[0].split("\nIS(")[0]):
        return "not C"

    for text in texts:
        if errors := errors_in(text):
            print(f"seed {seed}:\n{text}\n{errors}")
            return "wrong"

    return "agreed"


def order_verdict(texts):
    text, *notes = texts

    # Only when it's pedantic does gcc refuse a pointer to an enum that's yet to be defined.
    is_refused = "error:" in errors_in(text, "-pedantic-errors")
    if is_refused != bool(notes):
        print(text, *notes, sep="\n")
        return "wrong"

    return "rightly noted" if notes else "rightly not noted"


def drawn(file, count):
    line = f"codec.hex(json.encode(List.filled_by({count}, seed => for_gcc(seed))))"
    printed = subprocess.run(
        ["stet", "eval", f"site/src/c/{file}", "-v", line], capture_output=True, text=True,
    ).stdout
    return json.loads(bytes.fromhex(re.search(r'=> "([0-9a-f]+)"', printed)[1]))


pool = ThreadPoolExecutor(4)
verdicts = list(pool.map(verdict, range(SEEDS), drawn("round_trip.tests", SEEDS)))
verdicts += pool.map(order_verdict, drawn("definitions.tests", ORDERS))
print({kind: verdicts.count(kind) for kind in sorted(set(verdicts))})
sys.exit("wrong" in verdicts or "refused" in verdicts[::2])
