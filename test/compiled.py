#!/usr/bin/env python3
"""Compiles what the program prints, and checks it without any of the program's own code."""
import ctypes
import math
import os
import random
import re
import shutil
import subprocess
import sys

SAMPLES = 20_000

# Each case is a width, a budget, and the costs of a shift, a rotation and a multiplication.
CASES = [(width, 12, 2, 1, 3) for width in (3, 8, 16, 31, 32, 33, 63, 64)] + [
    (17, 11, 2, 1, 99),
    (32, 13, 2, 1, 99),
    (64, 13, 2, 1, 99),
    (32, 11, 99, 1, 3),
    (40, 1000, 110, 70, 333),
]

# Counts the flips of each output bit, on inputs that the caller chooses.
HARNESS = """
uint64_t mix_NAME(uint64_t x) { return NAME(x); }
uint64_t unmix_NAME(uint64_t x) { return unNAME(x); }
void count_NAME(uint64_t *inputs, int count, int width, int *flips) {
    for (int i = 0; i < count; i++)
        for (int in = 0; in < width; in++) {
            uint64_t changed = NAME(inputs[i]) ^ NAME(inputs[i] ^ (uint64_t)1 << in);
            for (int out = 0; out < width; out++) flips[in * width + out] += changed >> out & 1;
        }
}
"""

SYMBOLS = {"@": (0.9, 1), "#": (0.5, 0.9), "*": (0.1, 0.5), "+": (0.01, 0.1), ":": (0, 0.01)}


def load(header, names, stem):
    with open(stem + ".c", "w") as source:
        source.write(header + "".join(HARNESS.replace("NAME", name) for name in names))
    flags = ["-std=c99", "-O1", "-Wall", "-Wextra", "-Werror", "-shared", "-fPIC"]
    subprocess.run(["cc", *flags, stem + ".c", "-o", stem + ".so"], check=True)
    return ctypes.CDLL(f"./{stem}.so")


def word_function(library, name):
    function = library[name]
    function.argtypes, function.restype = [ctypes.c_uint64], ctypes.c_uint64
    return function


def cost_of(name, section, shift, rotate, multiply):
    body = re.search(rf" {name}\(uint\d+_t x\) {{\n(.*?)    return x;", section, re.S)[1]
    lines = body.splitlines()
    return sum(multiply if "*" in line else rotate if "|" in line else shift for line in lines)


def check_words(library, name, section, width, rng):
    mix, unmix = word_function(library, "mix_" + name), word_function(library, "unmix_" + name)
    values = re.findall(rf"{name}\((0x\w+)\) == (0x\w+)", section)
    assert len(values) == 6
    for x, mixed in values:
        assert mix(int(x, 16)) == int(mixed, 16), (name, x)

    words = range(1 << width) if width <= 16 else [rng.getrandbits(width) for _ in range(5000)]
    for x in [*words, (1 << width) - 1]:
        assert mix(x) < 1 << width and unmix(mix(x)) == x, (name, x)


def check_bias(library, name, section, width, score, rng):
    inputs = (ctypes.c_uint64 * 4096)(*(rng.getrandbits(width) for _ in range(4096)))
    flips = (ctypes.c_int * (width * width))()
    library["count_" + name](inputs, len(inputs), width, flips)
    biases = [abs(2 * count / len(inputs) - 1) for count in flips]

    # The two measurements use different samples, so they agree only to within their noise.
    chance = math.sqrt(1 / len(inputs) + 1 / min(SAMPLES, 1 << (width - 2)))
    measured = math.sqrt(sum(bias * bias for bias in biases) / len(biases))
    assert abs(measured - score) <= 1.5 * chance, (name, measured, score)

    rows = re.findall(r"^// (?:in|  ) +\d+ ([@#*+:. ]+)$", section, re.M)
    symbols = "".join(rows).replace(" ", "")
    assert len(symbols) == len(biases)
    for symbol, bias in zip(symbols, biases):
        low, high = SYMBOLS.get(symbol, (0, 4 * chance))
        assert low - 6 * chance <= bias <= high + 6 * chance, (name, symbol, bias)


def check_case(number, width, budget, shift, rotate, multiply):
    options = f"-w {width} -b {budget} --shift {shift} --rotate {rotate} --multiply {multiply}"
    command = [os.environ["PROGRAM"], *options.split(), f"--samples={SAMPLES}", "--rounds=15"]
    header = subprocess.run(command, check=True, capture_output=True, text=True).stdout
    summary, *sections = header.split("// ==== ")
    rows = re.findall(r"^// +(\d+) +([\d.]+)% ", summary, re.M)
    listed = [(int(cost), float(bias) / 100) for cost, bias in rows]
    assert len(listed) == len(sections) > 0, options
    for cheaper, costlier in zip(listed, listed[1:]):
        assert cheaper[0] < costlier[0] and cheaper[1] > costlier[1], options

    names = [f"mix{width}_cost{cost}" for cost, _ in listed]
    library, rng = load(header, names, f"case{number}"), random.Random(number)
    for name, section, (cost, score) in zip(names, sections, listed):
        assert cost_of(name, section, shift, rotate, multiply) == cost <= budget, name
        check_words(library, name, section, width, rng)
        check_bias(library, name, section, width, score, rng)


if not shutil.which("cc"):
    with open(os.environ["SKIP_FILE"], "w") as reason:
        reason.write("there's no C compiler")
    sys.exit(0)

for number, case in enumerate(CASES):
    check_case(number, *case)
