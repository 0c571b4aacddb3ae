# Notes

## Open questions about the spec

- **Does a stored pointer fail the check if it has the same size on both platforms?** Taken as yes: an address means nothing to the run that loads it.
- **Does padding fail the check?** Taken as no. It's reported, but it only fails the check by moving a field or resizing a record.
- **What if no record is marked as saved?** Then no type reaches saved data, so the check passes, and says that it checked nothing.
- **Should the notation have packed records or bit-fields?** The spec names neither, and both would put fields at offsets that the platform's alignment forbids, so it has neither.

## Rules that must always hold

1. Fields and padding account for every byte of each record. No byte is both, and only a union's alternatives share bytes.
2. Every offset obeys the alignment that I supplied for that platform, however deep in records and arrays the field is.
3. If the check passes, my save reads the same on both platforms: no saved field differs in size, position or meaning, and none is a pointer. If it fails, one does.
4. Every shifted field is traced to a declaration of mine that really differs between the platforms.
5. A faulty nested type is reported once, with the records that it affects.
6. Types that never reach saved data never fail the check.
