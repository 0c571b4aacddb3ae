# Notes

## Open questions about the spec

- **Is an alignment harmful if several declarations tie for it, and none of them alone would move anything?** Between linux32 and linux64, `saved record S { a: u64, b: u64, id: long, n: u32 }` has 4 bytes at its end only because `id` grew. Taken as no, because the cascade doesn't name the first of them, and its heading mustn't change. So only `id` is faulty, and `a` and `b` are reported if mending it leaves them doing harm.
- **May a harmless last bit-field still be blamed for its record's alignment?** Between linux64 and win64 with its alignments capped at 2, `saved record S { name: wchar_t[4], flag: u64:1 }` is "started by S.name and added to by S.flag". Taken as yes: only the group's placing is let off, and `flag` gives S an alignment that adds to the cascade, so rule 9 has it reported. Yet mending `name` alone would pass.

## Rules that must always hold

1. Fields and padding account for every bit of each record. No bit is both, and only a union's alternatives share a bit.
2. Every ordinary field's offset obeys the alignment that I supplied for that platform, and each bit-field fits within its type's size, counted from a multiple of its type's alignment. Both hold however deep in records and arrays the field is.
3. If the check passes, my save reads the same on both platforms: no saved record differs in size, no saved field differs in size, position or meaning, none is a pointer, and every saved bit-field is read from the same bits. If it fails, one of those is found.
4. Every shifted field is traced to a declaration of mine that really differs between the platforms.
5. A faulty nested type is reported once, with the records that it affects.
6. Types that never reach saved data never fail the check.
7. A field with `align N` lies at a multiple of N, however deep in records and arrays it is. N never lowers an alignment: on each platform, the field gets the stricter of N and its type's.
8. No records pass if a line of them begins with one of the directives that README.md lists, or if a length, a width or the N of `align N` in a checked record has a leading zero.
9. Of the declarations that tie for a harmful alignment, all are reported, and each type once.

## Other rules that a user would notice

- A stored pointer fails the check even if it has the same size on both platforms.
- Padding is reported, but it only fails the check by moving a field or resizing a record.
- If no record is marked as saved, as in an empty file, the check passes and says that it checked nothing.
- There are no packed records.
- The first directive is reported before any other mistake in the records. Its word ends at anything but an ASCII letter, a digit or `_`. In a platform, every `#` starts a comment.
- A syntax error in any record, or a bad line in a platform, is refused with exit code 2, even if it's about a type that's never saved.
- Apart from the placing of bit-fields, a difference in alignment is a fault only if it alone would move a saved field or resize a saved record, with everything else as it is on one of the two platforms. It affects only the records where it would, and those that hold them.
- Checking, tracing and a faulty field's row go by the alignment that a field has with its `align N`. On a field that holds a record, N neither moves anything inside that record nor changes its size.
- A field whose size or meaning differs is a fault even if padding or a larger alternative hides it. A bit-field's size is its width, so its rule, its type's size and its alignment are faults only where they move a field or resize a record.
- A cascade ends where the two layouts meet again, or where the next field's padding would absorb it under either platform's alignment. For a bit-field, that's under either platform's way of placing it. A later difference in the same record starts a new one.
- A cascade that the placing of bit-fields starts names the nearest bit-field, at or before the first thing that moves, whose rule, type size or alignment differs.
- A later group of adjacent bit-fields adds to a cascade only if it would still move something when begun at the same byte on both platforms: one of its own bit-fields, the field after it or the record's end. It's tried at the byte where the field before it ends, on each platform. If the tries first move different things, the earlier one counts. It names one bit-field, chosen the same way.
- The group of bit-fields that ends a record is tried on each platform wholly as the other would place it: by that one's rule, type sizes and alignments, which count towards the record's, with the earlier fields left as they are. If that moves none of the group, and changes the record's size on neither, the group's placing neither starts a resize nor adds to a cascade. A resize that it would have started is put down to the record's alignment.
- A group never adds to one cascade by starting the next. If a cascade ends inside a group whose placing then starts another, only what the group would move before that point adds to the first.
- When a nested record's size differs, the records that hold it name the declaration that started the cascade that resizes it, even if padding would absorb that one alone. Of a union's equally large alternatives, that's the first one's. The others that add to that cascade are named under the nested record.
- When several fields give a record its stricter alignment, bit-fields among them, a cascade names the first, or none if that one alone would move nothing.
- If it names the first, every declaration that gives that same alignment, at any depth, is faulty, and affects the cascade's record and all that hold it. A `record_align` counts only in a record where no field gives that alignment.
- Opposite byte orders fail the check if a saved number is wider than a byte, or a saved bit-field isn't exactly one whole byte on both platforms. That's one finding, which lists the fields and then the records that declare such bit-fields, and it doesn't make their types faulty.
- A faulty bit-field's row gives whichever of these differ, in order: its meaning, its rule, its type's size (as `unit`) and its alignment.
- Padding that starts inside a byte is one run, written in bits. Any other is written in bytes.
- A union's padding is the bytes that no alternative covers.
- These are refused, but only in the records that are being checked or laid out: an unknown type, a record that holds itself, a name that's declared twice or is both a record and a platform's type, a record with no fields, an array with no items, and a size of 2^63 bytes or more. One is reported at a time, with its line, and it needn't be the earliest in the file.
- A bit-field in those records is refused too, with its line, if it has no bits or more than its type has on a platform in use, is an array (`u8[2]:3` or `u8:3[2]`), isn't of a `signed` or `unsigned` type, lies directly in a union, or meets a platform with no `bit_fields` line.
- In those records, `align N` is refused with its field's line if N isn't a power of two below 2^63, or the field is a bit-field. An `align` with no number, or a second one, is a syntax error in any record.
- After a field's type, `align` begins the next field if a `:` follows it.
- A platform's numbers are decimal, even with a leading zero.
- Reports list each record after those that it holds.
- Names are ASCII. Comments may be in any encoding that extends ASCII, and lines may end with LF, CR LF or CR.
