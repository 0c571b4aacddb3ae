# Notes

## Open questions about the spec

- **Does a stored pointer fail the check if it has the same size on both platforms?** Taken as yes: an address means nothing to the run that loads it.
- **Does padding fail the check?** Taken as no. It's reported, but it only fails the check by moving a field or resizing a record.
- **What if no record is marked as saved?** Then no type reaches saved data, so the check passes, and says that it checked nothing. An empty file passes too, so a build script that reads only the exit code wouldn't notice that its records were lost. The alternative is to refuse it.
- **Should the notation have packed records or bit-fields?** The spec names neither, and both would put fields at offsets that the platform's alignment forbids, so it has neither.
- **May a mistake in a type that's never saved have the input refused?** Taken as yes, with exit code 2, for a syntax error in any record, such as `name: char[MAX_PATH]`, and for a bad line in a platform, such as an unused type of size 10 and alignment 4. The alternative is to skip them, at the risk of skipping a saved record after a missing brace.
- **Which declaration should a holder name when several resize a nested record?** Taken as the one that started the nested record's cascade, even if padding would absorb that one alone. With `record Name { id: int, initial: wchar_t, rest: wchar_t[2] }` between linux32 and console, holders name `initial`, though only mending `rest` restores their size. Both are reported as faults. The alternative is to name them all in every holder.

## Rules that must always hold

1. Fields and padding account for every byte of each record. No byte is both, and only a union's alternatives share bytes.
2. Every offset obeys the alignment that I supplied for that platform, however deep in records and arrays the field is.
3. If the check passes, my save reads the same on both platforms: no saved record differs in size, no saved field differs in size, position or meaning, and none is a pointer. If it fails, one of those is found.
4. Every shifted field is traced to a declaration of mine that really differs between the platforms.
5. A faulty nested type is reported once, with the records that it affects.
6. Types that never reach saved data never fail the check.

## Other rules that a user would notice

- A difference in alignment is a fault only if it alone would move a saved field or resize a saved record, with everything else as it is on one of the two platforms. It affects only the records where it would, and those that hold them.
- A field whose size or meaning differs is a fault even if padding or a larger alternative hides it.
- A cascade ends where the two layouts meet again, or where the next field's padding would absorb it under either platform's alignment. A later difference in the same record starts a new one.
- When a nested record's size differs, the records that hold it name the declaration that started the cascade that resizes it. Of a union's equally large alternatives, that's the first one's. The others that add to that cascade are named under the nested record.
- When several fields give a record its stricter alignment, the record's alignment is traced to the first, or to none if that one alone would move nothing. Another may be named once the reported faults are mended.
- Opposite byte orders fail the check if a saved number is wider than a byte. That's one finding, which lists the fields, and it doesn't make their types faulty.
- A union's padding is the bytes that no alternative covers.
- These are refused, but only in the records that are being checked or laid out: an unknown type, a record that holds itself, a name that's declared twice or is both a record and a platform's type, a record with no fields, an array with no items, and a size of 2^63 bytes or more. One is reported at a time, with its line, and it needn't be the earliest in the file.
- An array's length is decimal, even with a leading zero, which C would read as octal.
- Reports list each record after those that it holds.
- Names are ASCII. Comments may be in any encoding that extends ASCII, and lines may end with LF, CR LF or CR.
