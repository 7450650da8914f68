# Notes

## Open questions about the spec
- **Which format?** SPEC.md says only "offset-linked messages" and "a layout". This program reads
  FlatBuffers, with a `.fbs` schema as the layout, and each message behind its 32-bit size.
- **Is a saving the bytes freed, or the size after writing the message again?** It's the bytes
  freed. A writer may pad differently, and may shorten or merge vtables, so the real saving differs
  a little.
- **What of a message that doesn't fit the layout?** It stops the run, with no report. That includes
  a field or a union member that the layout lacks, since it could hold an offset to any part.

## Rules that must always hold
1. The bytes in the report add up to the size of my input, exactly.
2. A part that several fields share is counted once. It's listed as shared, under the nearest part
   that every route to it passes through, and never as one field's own.
3. Bytes that nothing leads to are listed apart, and no field is blamed for them.
4. I'm never told that a removal frees a part that a remaining field can still reach, and every part
   that none can reach is counted as freed.
5. Only totals are kept between messages, so a longer stream needs no more memory.
6. A damaged message or layout gets an error that says where, and never a crash or a hang.
