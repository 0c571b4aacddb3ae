# Reviews

## 2027-01-09, at 2485811

**No bug found.**

Tried, on the built program:

- 320,000 random files of records, unions, arrays, bit-fields and `align N`, half on the example platforms and half on random ones, each compared both ways round. None panicked, and the order of the platforms changed no cascade. The shifted fields matched a layout written apart from the program. Each ordinary field or `record_align` that was blamed for its alignment would move something by itself. For bit-fields, see the first point below.
- GCC on 6,000 records for each of 32-bit and 64-bit x86, rich in one-field records, full-width bit-fields and an `align` below the type's own. Every size, alignment and ordinary field's offset matched.
- Odd text: `align` as a name, with no number, in hexadecimal, at 0, 2^62 and 2^63, and on a bit-field. Also broken UTF-8 and NUL in comments, mixed line ends, a file cut short, a record declared twice, cycles, swapped arguments, a folder, a pipe, and a full or closed output.
- Size: a game of 20,000 records, a cycle of 200,000, 300,000 cascades or bit-fields in a record, and 2,000 faulty types under 500 unions that hold one another. None took 2 s.

### For the owner to decide

All but the first are as NOTES.md says. Unless others are named, the platforms are linux32 and linux64.

1. **A record's last bit-field can be said to start a resize that another field's alignment causes.** Take win64 with every alignment capped at 2, as under `/Zp2`, and compare it with linux64 on `saved record S { t: double, flag: u32:1 }`. The size goes `12 -> 16`, "started by S.flag and added to by S.t", and both fields are faulty. But placing `flag` wholly as on the other platform leaves both sizes as they are, and `t: double align 8` alone makes the check pass. A team could rework `flag` for nothing. I don't count it as a bug, because the rule alone, without the alignment that comes with it, would resize the record to 10. The verdict is right, `t` is named, and I saw no such case between the example platforms.
2. **A file with no `saved` passes with exit code 0.** `record S { id: long }` prints that nothing was checked, but a build script that only reads the code stays green.
3. **A union's smaller alternative leaves bytes that aren't reported.** `union U { small: u8, big: u32[16] }` in a saved record shows no padding, though saving `small` writes 63 bytes of whatever was in memory.
4. **A length copied from C with a leading zero changes without warning.** `u8[010]` is 10 bytes here, and 8 in C.
5. **Of several types that bring the same alignment, only the first is named.** With `record A { x: u64 }`, `record B { y: u64 }`, `record M { a: A, b: B }` and `saved record S { t: u32, m: M }`, only A is faulty. Once `x` is changed to `u32[2]`, B is. So a report isn't always the whole list of work.
6. **A record that's never saved can still stop the check by its syntax.** `record V { n: u8[MAX] }` gives exit code 2.
7. **`stamp: u64 align 4` doesn't mend `alignment 4 -> 8`,** which is the open question in NOTES.md. The check fails, so nobody is told that a bad save is good.

## 2027-01-09, at 0e45224

**No bug found.** This review looked where the one above didn't: at what a report leaves out, at its other sections, and at earlier versions.

Tried, on the built program:

- 160,000 random files, on the example platforms and two more (`record_align 4`, and alignments capped at 2), against a separate layout in which one declaration at a time follows the other platform. Every faulty declaration would do harm by itself, and so would every faulty type in each record that it's said to affect. The padding rows and the fields under byte order all matched.
- The reverse, on those files and 160,000 more: mending all that a report names, and looking for a field, a group of bit-fields or an affected record that it should have named. The smallest cases of each kind, read by hand, were rules in NOTES.md or point 2 below.
- 24,000 files with records and fields named `align`, `saved`, `record` or `union`, and with comments that look like declarations between their tokens. Spacing and commas changed no answer. None stated an alignment, and every answer was byte for byte that of the version before `align N`. The half without bit-fields also matched the version before bit-fields.
- C habits (`//`, `unsigned int`, `:0`, `#pragma`), UTF-16 and UTF-32, a file joined to itself, links, a file name that isn't UTF-8, a report piped back in, odd names for `layout`, and platform numbers at their limits.
- Size: 2,000,000 comment lines inside a field, 1,000,000 array dimensions, 200,000 platform types, 50,000 names for `layout`, 300,000 faulty alternatives, and 3,000 faulty types that hold one another in a chain. None took 2 s.

### For the owner to decide

1. **A `#pragma pack` copied from C is read as a comment, so a save that would be misread can pass.** With `#pragma pack(1)` on the line above `saved record S { flags: u32:4, gold: u32 }`, linux64 against win64 prints PASS. Packed, GCC puts `gold` at byte 1, and at byte 4 under its imitation of MSVC. README.md does say that there are no packed records, but the run gives no warning, and save data is often packed. `#ifdef` is skipped in the same way, so the fields under it always count.
2. **Two differences that cancel hide one of them until the other is mended.** Between linux32 and win64, `saved record S { flags: u32:11, letter: wchar_t }` names only `letter`, which lies at byte 4 on both. Change it to `u16`, and `flags` is faulty for moving it `2 -> 4`. Both verdicts are right. NOTES.md warns of a second round only where alignments tie.
3. **Such a tie also shortens a faulty type's `affects` list.** Between linux32 and linux64, take `record Time { t: u64 }`, `saved record A { tag: u32, t: Time }` and `saved record B { id: u64, t: Time, flag: u8 }`. Time "affects A" only, though it alone would resize B `20 -> 24`, and is said to once `id` is `u32[2]`. This is the rule behind point 5 above. B is still reported, for `id`.
4. **Input without bit-fields is about a third slower than before them,** though their ticket said that it keeps its speed. Checking 100,000 saved records of five fields took a median of 1.6 s and 430 MB, against 1.2 s and 330 MB at a3d2ec3, with the same output. Nobody would notice that at a real game's size.
