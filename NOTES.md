# Notes

## Rules that must always hold

1. Fields and padding account for every bit of each record. No bit is both, and only a union's alternatives share a bit.
2. Every ordinary field's offset obeys the alignment that I supplied for that platform, and each bit-field fits within its type's size, counted from a multiple of its type's alignment. Both hold however deep in records and arrays the field is.
3. If the check passes, my save reads the same on both platforms: no saved record differs in size, no saved field differs in size, position or meaning, none is a pointer, and every saved bit-field is read from the same bits. If it fails, one of those is found.
4. Every shifted field is traced to a declaration of mine that really differs between the platforms.
5. A faulty nested type is reported once, with the records that it affects.
6. Types that never reach saved data never fail the check.
7. A field with `align N` lies at a multiple of N, however deep in records and arrays it is. N never lowers an alignment: on each platform, the field gets the stricter of N and its type's.
8. No records pass if a line of them begins with one of the directives that README.md lists, or if a length, a width or the N of `align N` in a checked record has a leading zero.
9. Of the declarations that tie for a harmful alignment, all are reported, and each type once.

## Other rules that a user would notice

### What fails the check

- A field whose size or meaning differs is a fault even if padding or a larger alternative hides it. A bit-field's size is its width.
- Opposite byte orders fail the check if a saved number is wider than a byte, or a saved bit-field isn't exactly one whole byte on both platforms. That's one finding, which lists the fields and then the records that declare such bit-fields, and it doesn't make their types faulty.
- Padding fails the check only by moving a field or resizing a record.
- If no record is marked as saved, as in an empty file, the check passes and says that it checked nothing.

### Cascades

- A cascade ends where the two layouts meet again, or where the next field's padding would absorb it under either platform's alignment, or for a bit-field, under either platform's way of placing it. A later difference in the same record starts a new one.
- When a nested record's size differs, the records that hold it name the declaration that started the cascade that resizes it, even if padding would absorb that one alone. Of a union's equally large alternatives, that's the first one's. The others that add to that cascade are named under the nested record.

### Blame for an alignment

- Apart from the placing of bit-fields, a difference in alignment is a fault only if it alone would move a saved field or resize a saved record, with everything else as it is on one of the two platforms. It affects only the records where it would, and those that hold them.
- Declarations tie if they give a record the same stricter alignment, at any depth. Bit-fields count, but a `record_align` counts only in a record where no field gives that alignment. If the first of them alone would move something, the cascade names it, and all of them are faulty, and affect the cascade's record and all that hold it. Otherwise none is named or faulty for that alignment. So between linux32 and linux64, only `id` is faulty in `saved record S { a: u64, b: u64, id: long, n: u32 }`.
- On a field that holds a record, `align N` neither moves anything inside that record nor changes its size.

### Blame for bit-fields

- A bit-field's placing is its rule and its type's size and alignment, and it's a fault only where it moves a field or resizes a record. The cascade then names one bit-field: the nearest whose placing differs, at or before the first thing that moves.
- A later group of adjacent bit-fields adds to a cascade only if it would still move one of its own bit-fields, the field after it or the record's end, when begun at the same byte on both platforms. It's tried at the byte where the field before it ends on each platform, and the earliest thing that either try moves counts. If the cascade ends inside the group, whose placing then starts another, only what it would move before that point counts.
- The group that ends a record is harmless if each platform could place it wholly as the other does, and neither move it nor change the record's size. That's by the other's rule, type sizes and alignments, which count towards the record's, with the earlier fields left as they are. A harmless group's placing adds to no cascade, and a resize that it would have started is put down to the record's alignment. Its bit-fields may still be named for the alignment that they give their record, as `flag` is in `saved record S { name: wchar_t[4], flag: u64:1 }`, between linux64 and a win64 whose alignments are capped at 2.

### Reports

- Each record is listed after those that it holds.
- A faulty field's row gives the alignments that it has with its `align N`. A bit-field's gives whichever of these differ, in order: its meaning, its rule, its type's size (as `unit`) and its alignment.
- Padding that starts inside a byte is one run, written in bits, and any other is written in bytes. A union's padding is the bytes that no alternative covers.

### Input

- Names are ASCII. Comments may be in any encoding that extends ASCII, and lines may end with LF, CR LF or CR.
- After a field's type, `align` begins the next field if a `:` follows it.
- One mistake is refused at a time, with its line if it has one. The first directive comes before any other mistake in the records, and its word ends at anything but an ASCII letter, a digit or `_`. Otherwise it needn't be the earliest in the file.
- A syntax error or a bad line in a platform is refused even if it's about a type that's never saved. An `align` with no number, or a second one on a field, is a syntax error.
- Any other mistake is refused only in the records that are being checked or laid out:
  - an unknown type, a record that holds itself, or a name that's declared twice or is both a record and a platform's type
  - a record with no fields, an array with no items, or a size of 2^63 bytes or more
  - a bit-field that has no bits, or a bit-field or an `align N` that README.md rules out on a platform in use. Both `u8[2]:3` and `u8:3[2]` are arrays.
