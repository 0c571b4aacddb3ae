#!/usr/bin/env python3
"""Has GCC confirm each size, alignment, offset and bit that is printed for random records."""
import os
import pathlib
import random
import re
import shutil
import subprocess
import sys

EXAMPLES = pathlib.Path(__file__).resolve().parent.parent / "examples"
TARGETS = {
    "linux32": ["-m32"],
    "linux64": ["-m64"],
    "win64": ["-m64", "-mms-bitfields", "-fshort-wchar", "-mlong-double-64", "-DLONG=int"],
}
C_TYPES = {
    "bool": "_Bool", "char": "char", "wchar_t": "__WCHAR_TYPE__", "short": "short", "int": "int",
    "long": "LONG", "size_t": "__SIZE_TYPE__", "u8": "unsigned char", "u16": "unsigned short",
    "u32": "unsigned", "u64": "unsigned long long", "float": "float", "double": "double",
    "long_double": "long double", "*void": "void *",
}
# The most bits that each integer has on every target.
WIDTHS = {"bool": 1, "char": 8, "wchar_t": 16, "short": 16, "int": 32, "long": 32, "size_t": 32,
          "u8": 8, "u16": 16, "u32": 32, "u64": 64}
DIRECTIVE_SIZES = {".byte": 1, ".value": 2, ".long": 4, ".quad": 8}


def gcc(flags, source):
    command = ["gcc", *flags, "-S", "-o", "-", "-w", "-fmax-errors=5", "-x", "c", "-"]
    source = f"#ifndef LONG\n#define LONG long\n#endif\n{source}"
    return subprocess.run(command, input=source, text=True, capture_output=True)


def random_records(count):
    """Returns the same records in the notation and in C, and how many fields they have.

    The second third of them have bit-fields. The last third state alignments, and half of those
    have bit-fields too.
    """
    rng = random.Random(1)
    notation, c, field_count = [], [], 0
    for number in range(count):
        ours, theirs = [], []
        has_aligns = number >= 2 * count // 3
        has_bit_fields = rng.random() < 0.5 if has_aligns else number >= count // 3
        for field in range(rng.randint(1, 10 if has_bit_fields else 6)):
            if has_bit_fields and rng.random() < 0.7:
                name = rng.choice(list(WIDTHS))
                width = rng.randint(1, min(WIDTHS[name], rng.choice([8, 64])))
                ours.append(f"f{field}: {name}:{width}")
                theirs.append(f"{C_TYPES[name]} f{field}:{width};")
                continue
            is_nested = number > 0 and rng.random() < 0.2
            name = f"R{rng.randrange(number)}" if is_nested else rng.choice(list(C_TYPES))
            lengths = "".join(f"[{rng.randint(1, 3)}]" for _ in range(rng.choice([0, 0, 0, 1, 2])))
            stated = attribute = ""
            if has_aligns and rng.random() < 0.4:
                align = 1 << rng.randrange(7)
                stated, attribute = f" align {align}", f" __attribute__((aligned({align})))"
            ours.append(f"f{field}: {name}{lengths}{stated}")
            theirs.append(f"{C_TYPES.get(name, name)} f{field}{lengths}{attribute};")
        is_union = not has_bit_fields and rng.random() < 0.25
        shape, c_shape = ("union", "union") if is_union else ("record", "struct")
        notation.append(f"saved {shape} R{number} {{ {', '.join(ours)} }}")
        c.append(f"typedef {c_shape} {{ {' '.join(theirs)} }} R{number};")
        field_count += len(ours)
    return "\n".join(notation), "\n".join(c), field_count


def facts_in(report):
    for line in report.splitlines():
        if found := re.fullmatch(r"\w+ (\w+): (\d+) bytes?, aligned to (\d+)", line):
            record, size, align = found.groups()
            yield f"sizeof({record}) == {size} && _Alignof({record}) == {align}"
        elif found := re.fullmatch(r" +(\d+) +(\d+)  (\w+): .*", line):
            offset, size, field = found.groups()
            yield (f"__builtin_offsetof({record}, {field}) == {offset}"
                   f" && sizeof((({record} *)0)->{field}) == {size}")


def bit_fields_in(report):
    """Yields each bit-field's record and name, and the number whose set bits are its own."""
    for line in report.splitlines():
        if found := re.fullmatch(r"\w+ (\w+): .*", line):
            record = found[1]
        elif found := re.fullmatch(r" +(\d+):(\d) +(\d+) bits?  (\w+): .*", line):
            byte, bit, width, field = found.groups()
            yield record, field, (1 << int(width)) - 1 << 8 * int(byte) + int(bit)


def variables_in(assembly):
    """Returns each variable's bytes, as a little-endian number."""
    values = {}
    for words in map(str.split, assembly.splitlines()):
        if words[0].endswith(":"):
            name, offset = words[0][:-1], 0
            values[name] = 0
        elif words[0] == ".zero":
            offset += int(words[1])
        elif size := DIRECTIVE_SIZES.get(words[0]):
            values[name] |= int(words[1], 0) % 256**size << 8 * offset
            offset += size
    return values


if not shutil.which("gcc") or any(gcc(flags, "").returncode for flags in TARGETS.values()):
    pathlib.Path(os.environ["SKIP_FILE"]).write_text("needs GCC for x86\n")
    sys.exit(0)

RECORD_COUNT = 3000
notation, c, field_count = random_records(RECORD_COUNT)
pathlib.Path("random.records").write_text(notation)
for platform, flags in TARGETS.items():
    command = [os.environ["PROGRAM"], "layout", "random.records", EXAMPLES / f"{platform}.platform"]
    report = subprocess.check_output(command, text=True)
    facts, bit_fields = list(facts_in(report)), list(bit_fields_in(report))
    assert len(facts) + len(bit_fields) == RECORD_COUNT + field_count, "something wasn't printed"

    # C has no offsetof for a bit-field, so each gets a variable in which only its bits are set.
    lines = [f'_Static_assert({fact}, "");' for fact in facts]
    lines += [f"{name} {name}_{field} = {{ .{field} = -1 }};" for name, field, _ in bit_fields]
    result = gcc(flags, "\n".join([c, *lines]))
    if result.returncode:
        sys.exit(f"GCC disagrees about {platform}:\n{result.stderr}")
    values = variables_in(result.stdout)
    for record, field, bits in bit_fields:
        if values[f"{record}_{field}"] != bits:
            sys.exit(f"GCC disagrees about {record}.{field} on {platform}")
