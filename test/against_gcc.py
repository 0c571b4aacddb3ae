#!/usr/bin/env python3
"""Has GCC confirm each size, alignment and offset that the program gives for random records."""
import os
import pathlib
import random
import re
import shutil
import subprocess
import sys

EXAMPLES = pathlib.Path(__file__).resolve().parent.parent / "examples"
TARGETS = {"linux32": "-m32", "linux64": "-m64"}
C_TYPES = {
    "bool": "_Bool", "char": "char", "wchar_t": "__WCHAR_TYPE__", "short": "short", "int": "int",
    "long": "long", "size_t": "__SIZE_TYPE__", "u8": "unsigned char", "u16": "unsigned short",
    "u32": "unsigned", "u64": "unsigned long long", "float": "float", "double": "double",
    "long_double": "long double", "*void": "void *",
}


def gcc(flag, source):
    command = ["gcc", flag, "-fsyntax-only", "-fmax-errors=5", "-x", "c", "-"]
    return subprocess.run(command, input=source, text=True, capture_output=True)


def random_records(count):
    """Returns the same records in the notation and in C, and how many fields they have."""
    rng = random.Random(1)
    notation, c, field_count = [], [], 0
    for number in range(count):
        ours, theirs = [], []
        for field in range(rng.randint(1, 6)):
            is_nested = number > 0 and rng.random() < 0.2
            name = f"R{rng.randrange(number)}" if is_nested else rng.choice(list(C_TYPES))
            lengths = "".join(f"[{rng.randint(1, 3)}]" for _ in range(rng.choice([0, 0, 0, 1, 2])))
            ours.append(f"f{field}: {name}{lengths}")
            theirs.append(f"{C_TYPES.get(name, name)} f{field}{lengths};")
        shape, c_shape = ("union", "union") if rng.random() < 0.25 else ("record", "struct")
        notation.append(f"saved {shape} R{number} {{ {', '.join(ours)} }}")
        c.append(f"typedef {c_shape} {{ {' '.join(theirs)} }} R{number};")
        field_count += len(ours)
    return "\n".join(notation), "\n".join(c), field_count


def facts_in(report):
    for line in report.splitlines():
        if found := re.fullmatch(r"\w+ (\w+): (\d+) bytes?, aligned to (\d+)", line):
            record, size, align = found.groups()
            yield f"sizeof({record}) == {size} && _Alignof({record}) == {align}"
        elif found := re.fullmatch(r" +(\d+) +(\d+)  (\w+): .*", line):
            offset, size, field = found.groups()
            yield (f"__builtin_offsetof({record}, {field}) == {offset}"
                   f" && sizeof((({record} *)0)->{field}) == {size}")


if not shutil.which("gcc") or any(gcc(flag, "").returncode for flag in TARGETS.values()):
    pathlib.Path(os.environ["SKIP_FILE"]).write_text("needs GCC for x86\n")
    sys.exit(0)

RECORD_COUNT = 1000
notation, c, field_count = random_records(RECORD_COUNT)
pathlib.Path("random.records").write_text(notation)
for platform, flag in TARGETS.items():
    command = [os.environ["PROGRAM"], "layout", "random.records", EXAMPLES / f"{platform}.platform"]
    facts = list(facts_in(subprocess.check_output(command, text=True)))
    assert len(facts) == RECORD_COUNT + field_count, "a record or a field wasn't printed"
    result = gcc(flag, c + "".join(f'\n_Static_assert({fact}, "");' for fact in facts))
    if result.returncode:
        sys.exit(f"GCC disagrees about {platform}:\n{result.stderr}")
