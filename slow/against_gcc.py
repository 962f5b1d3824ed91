#!/usr/bin/env python3
"""Has gcc check the page's offsets for drawn structs. Heron is x86-64, and Wren is i386.

Run it from the project's top. It needs a gcc that takes -m32, but links nothing.
"""
import json
import re
import subprocess
import sys
from concurrent.futures import ThreadPoolExecutor

SEEDS = 4000

PRELUDE = """
typedef _Bool bool;
typedef signed char __s8;
typedef unsigned short __be16;
typedef unsigned uint32_t;
typedef unsigned long long u64;
typedef __SIZE_TYPE__ size_t;
typedef struct { int counter; } atomic_t;
enum state { IDLE };
struct list_head { struct list_head *next, *prev; };
#define N 5
#define __rcu
#define __aligned(n) __attribute__((aligned(n)))
#define ____cacheline_aligned __aligned(sizeof(long) == 8 ? 64 : 32)
#define IS(x, heron, wren) _Static_assert(x == (sizeof(long) == 8 ? heron : wren), #x)
"""


def errors_in(text):
    return "".join(
        subprocess.run(
            ["gcc", bits, "-fsyntax-only", "-w", "-xc", "-"],
            input=PRELUDE + text, capture_output=True, text=True,
        ).stderr
        for bits in ["-m64", "-m32"]
    )


def verdict(seed, texts):
    if not texts:
        return "refused"

    # The page isn't a compiler, and takes some slips that gcc doesn't, as in a function's parameters.
    if seed % 2 == 1 and errors_in(texts[0].split("\nIS(")[0]):
        return "not C"

    for text in texts:
        if errors := errors_in(text):
            print(f"seed {seed}:\n{text}\n{errors}")
            return "wrong"

    return "agreed"


line = f"codec.hex(json.encode(List.filled_by({SEEDS}, seed => for_gcc(seed))))"
printed = subprocess.run(
    ["stet", "eval", "site/src/c/round_trip.tests", "-v", line], capture_output=True, text=True,
).stdout
cases = json.loads(bytes.fromhex(re.search(r'=> "([0-9a-f]+)"', printed)[1]))
verdicts = list(ThreadPoolExecutor(4).map(verdict, range(SEEDS), cases))
print({kind: verdicts.count(kind) for kind in sorted(set(verdicts))})
sys.exit("wrong" in verdicts or "refused" in verdicts[::2])
