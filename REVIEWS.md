# Reviews

## 2027-01-09, of eaf5372
**No bug found.**

### For the owner to decide
README.md or NOTES.md allows each of these, but each could hurt a user. The worst is first.

1. **Dropping a nested message doesn't free its dead bytes.** `R.doc` nests a `Doc` that has an
   abandoned string of 1,000 bytes. `--drop R.doc` says that 32 of the 1,080 bytes are freed, though
   the whole vector would go. Without `nested_flatbuffer` in the layout, it says 1,052. Should the
   saving include them?
2. **A pair frees 0 of a table that another field holds too, and doesn't say why.** If the only ad
   is also the only hit, `--drop R.ads/Hit.snippet` frees 0. That's right by rule 4, but it looks
   just like a pair that no message has, and making the change would add a second `Hit`. This is
   NOTES.md's first open question.
3. **One message can take 75 times its size in memory.** One of 34 MB, with 500,000 tables of 60
   one-byte fields, took 2.5 GB. At that rate, one of 350 MB needs over 24 GB, though 2 GiB is
   allowed. Should such a message be refused?
4. **Memory grows with the stream while it has new paths.** With 24 levels of
   `table T0 { a: T1; b: T1; }` and one random path in each message, 2.4 MB of messages took 95 MB,
   and 24 MB took 680 MB and printed 875,000 lines. Should there be a limit on rows or depth?
5. **Real padding can be listed as unreachable.** A writer may round a whole table up to its widest
   field's alignment. With `table T { id: ulong; s: string; f: bool; }`, that leaves 7 zeros between
   `f` and the string, and they're `(unreachable)`: 13.5% of a 52-byte message. Should a table's
   widest field count toward the gap after it?
6. **A message of another kind gets a report if it has no identifier.** One with a single string
   field, read with examples/search.fbs, is reported as 82% `Results.query`, with status 0, though
   that layout has an identifier. Should there be a warning, or an option to require it?
7. **The limit on overlap can refuse a valid message at 8 levels,** where NOTES.md says about 16.
   It takes a nested message that's also read as plain bytes at each level, with 10 KB in the
   innermost.

### What was tried
- A separate model, with a writer that works back to front, on 6,000 random layouts with unions,
  structs, shared parts, recursion and nested messages. It agreed on the first row's bytes, payload
  and table, on `(unreachable)`, on the payload and table that drops and pairs free, and on a
  comparison's savings and counts of fields. No message came from the FlatBuffers libraries.
- 72,000 of those streams with bytes changed, and a message cut at every byte. Each got a report or
  an error, with no crash or hang.
- 50 odd layouts: comments in strings, other encodings, keywords as names, and unusual defaults. A
  few rare spellings are refused with status 2: `id: 0X0`, `namespace A . B;`, and `//` comments in
  a file whose lines end in a lone CR.
- Wrong, repeated and mixed `--drop`s, the wrong framing, swapped arguments, links, pipes, closed
  streams and the program's own output. A file that's replaced during a run is read to its old end,
  and one that's truncated stops the run with status 2.
- Sizes: a stream of 930 MB (1.2 s), 30,000 `--bare` files (0.3 s), 50 million offsets to one string
  (7 s, 2 GB), and 500 pairs on a layout of 50,000 tables (0.3 s, 840 MB).

### What's called proved
README.md said that "a figure" is rounded with halves away from zero. That's proved only of a
comparison's figures, as NOTES.md has it. A report's % column is rounded another way: 12 bytes of
8,000 are 0.15%, and print as 0.1. The other rules match their claims.
