# Reviews

## 2027-01-09, at 2485811

**No bug found.**

Tried, on the built program:

- 320,000 random files of records, unions, arrays, bit-fields and `align N`, half on the example platforms and half on random ones, each compared both ways round. None panicked, and the order of the platforms changed no cascade. The shifted fields matched a layout written apart from the program. Each ordinary field or `record_align` that was blamed for its alignment would move something by itself. For bit-fields, see the first point below.
- GCC on 6,000 records for each of 32-bit and 64-bit x86, rich in one-field records, full-width bit-fields and an `align` below the type's own. Every size, alignment and ordinary field's offset matched.
- Odd text: `align` as a name, with no number, in hexadecimal, at 0, 2^62 and 2^63, and on a bit-field. Also broken UTF-8 and NUL in comments, mixed line ends, a file cut short, a record declared twice, cycles, swapped arguments, a folder, a pipe, and a full or closed output.
- Size: a game of 20,000 records, a cycle of 200,000, 300,000 cascades or bit-fields in a record, and 2,000 faulty types under 500 unions that hold one another. None took 2 s.

### For the owner to decide

All but the first are as NOTES.md says. Unless others are named, the platforms are linux32 and linux64.

1. **A record's last bit-field can be said to start a resize that another field's alignment causes.** Take win64 with every alignment capped at 2, as under `/Zp2`, and compare it with linux64 on `saved record S { t: double, flag: u32:1 }`. The size goes `12 -> 16`, "started by S.flag and added to by S.t", and both fields are faulty. But placing `flag` wholly as on the other platform leaves both sizes as they are, and `t: double align 8` alone makes the check pass. A team could rework `flag` for nothing. I don't count it as a bug, because the rule alone, without the alignment that comes with it, would resize the record to 10. The verdict is right, `t` is named, and I saw no such case between the example platforms.
2. **A file with no `saved` passes with exit code 0.** `record S { id: long }` prints that nothing was checked, but a build script that only reads the code stays green.
3. **A union's smaller alternative leaves bytes that aren't reported.** `union U { small: u8, big: u32[16] }` in a saved record shows no padding, though saving `small` writes 63 bytes of whatever was in memory.
4. **A length copied from C with a leading zero changes without warning.** `u8[010]` is 10 bytes here, and 8 in C.
5. **Of several types that bring the same alignment, only the first is named.** With `record A { x: u64 }`, `record B { y: u64 }`, `record M { a: A, b: B }` and `saved record S { t: u32, m: M }`, only A is faulty. Once `x` is changed to `u32[2]`, B is. So a report isn't always the whole list of work.
6. **A record that's never saved can still stop the check by its syntax.** `record V { n: u8[MAX] }` gives exit code 2.
7. **`stamp: u64 align 4` doesn't mend `alignment 4 -> 8`,** which is the open question in NOTES.md. The check fails, so nobody is told that a bad save is good.
