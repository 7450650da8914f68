# Reviews

## 2027-01-09, second review, of 07cbde1
**One bug found.**

### Bug: a type in LAYOUT changes the meaning of a schema that LAYOUT includes
Input:

    echo 'table Meta { source: string; }' > common.fbs
    echo 'include "common.fbs"; namespace Search; table Hit { meta: Meta; }' > hit.fbs
    echo 'include "hit.fbs"; namespace Search; table Results { hit: Hit; } root_type Results;
      table Meta { took_ms: uint; }' > layout.fbs
    python3 -c "import sys; sys.stdout.buffer.write(bytes.fromhex(
      '18040000 0c000000 00000600 08000400 06000000 04000000 0e000000 04000000 16000000'
      '04000000 ef030000') + b'x' * 1007 + bytes(1))" > m.bin
    tmp/main -i common.fbs -i hit.fbs layout.fbs m.bin --drop Hit.meta

**The right answer** is that `Meta.source` has 1,016 of the 1,052 bytes, none are unreachable, and
dropping `Hit.meta` frees 1,024. hit.fbs is complete without layout.fbs and doesn't include it, so
its `Meta` is common.fbs's, and that's what its writers write. The program gives that answer if
`Search.Meta`, which nothing here uses, is deleted from layout.fbs. NOTES.md allows two types with
one name. There was no `flatc` to compare with.

**What it did:** it read `Hit.meta` as a `Search.Meta`, listed 1,012 bytes (96.2%) as
`(unreachable)` though a field leads to them, and said that the drop frees 12. It exited with 0 and
no warning. It also refuses the valid pair `Hit.meta/Meta.source` with "doesn't hold". If
`Search.Meta` has no fields, it refuses the valid message as damaged.

### For the owner to decide
These are besides the seven below. The worst is first.

1. **A saving that's all payload can be almost wholly lost to padding.** With 1,000 tables of three
   `bool`s, dropping one is said to free 1,000 of 12,056 bytes, all payload. Writing the message
   again without it saved 8 to 16. README.md only says to measure if a saving is "mostly table bytes
   and padding". Should it warn of small scalars too?
2. **A field whose type has changed gets a report, with status 0.** If `id` was a `uint` in the
   baseline and is a `ulong` now, it and its unchanged neighbor both show as growing from 0.0, with
   their old bytes in `(overlapping parts)`. Should two fields of one table be allowed to overlap?
3. **A string that stops being shared is said to grow by size.** Ten hits that shared one string and
   now have a copy each show +998.0 by size and 0.0 by count for that field, though no string is
   longer. Only the `(shared string, …)` line, which is last, hints at the cause.
4. **An unused `force_align` hides dead zeros.** A 4,096-byte message that ends in 4,059 spare zeros
   is 99.1% `(unreachable)`. Declare an unrelated table with `force_align: 4096`, and they're all
   the root's padding.
5. **An identifier that the layout doesn't declare is `(unreachable)`,** with the padding after it:
   6 bytes of a 40-byte message.

### What was tried
- What the first review's model left out: every row, its order, `via`, folding, the padding and
  shared columns, and every figure of a comparison. A new model agreed on 20,000 random layouts,
  with drops and pairs. It knew each part from writing it, in four styles: widest field first,
  fields in order, vtables at the end, and front to back. It made no overlaps or dead bytes, so
  those were tried by hand. No message came from the FlatBuffers libraries.
- Standard input that's nonblocking, trickled, a socket or already partly read, nonblocking output,
  odd file names, 500 files with 32 descriptors, and sizes that look like a BOM or gzip.
- 30 more odd layouts. Only those with an unclosed comment, a stray byte or `;`, or a JSON object at
  the end were refused.
- Sizes: a pipe of 5.2 GB (1.4 s, and damage at its end is placed exactly), 10 million tiny messages
  (1.6 s), a cycle of 200,000 tables (0.3 s), and 32 MB of sparse 4,000-field tables (6 s). Time
  grows with the drops, even if no message has them: 100 MB takes 0.1 s, but 23 s with 1,000 pairs.

What README.md calls proved wasn't checked again, as the issue asked.

## 2027-01-09, of eaf5372
**No bug found.**

### For the owner to decide
README.md or NOTES.md allows each of these, but each could hurt a user. The worst is first.

1. **Dropping a nested message doesn't free its dead bytes.** `R.doc` nests a `Doc` that has an
   abandoned string of 1,000 bytes. `--drop R.doc` says that 32 of the 1,080 bytes are freed, though
   the whole vector would go. Without `nested_flatbuffer` in the layout, it says 1,052. Should the
   saving include them?
2. **A pair frees 0 of a table that another field holds too, and doesn't say why.** If the only ad
   is also the only hit, `--drop R.ads/Hit.snippet` frees 0. That's right by rule 4, but it looks
   just like a pair that no message has, and making the change would add a second `Hit`. This is
   NOTES.md's first open question.
3. **One message can take 75 times its size in memory.** One of 34 MB, with 500,000 tables of 60
   one-byte fields, took 2.5 GB. At that rate, one of 350 MB needs over 24 GB, though 2 GiB is
   allowed. Should such a message be refused?
4. **Memory grows with the stream while it has new paths.** With 24 levels of
   `table T0 { a: T1; b: T1; }` and one random path in each message, 2.4 MB of messages took 95 MB,
   and 24 MB took 680 MB and printed 875,000 lines. Should there be a limit on rows or depth?
5. **Real padding can be listed as unreachable.** A writer may round a whole table up to its widest
   field's alignment. With `table T { id: ulong; s: string; f: bool; }`, that leaves 7 zeros between
   `f` and the string, and they're `(unreachable)`: 13.5% of a 52-byte message. Should a table's
   widest field count toward the gap after it?
6. **A message of another kind gets a report if it has no identifier.** One with a single string
   field, read with examples/search.fbs, is reported as 82% `Results.query`, with status 0, though
   that layout has an identifier. Should there be a warning, or an option to require it?
7. **The limit on overlap can refuse a valid message at 8 levels,** where NOTES.md says about 16.
   It takes a nested message that's also read as plain bytes at each level, with 10 KB in the
   innermost.

### What was tried
- A separate model, with a writer that works back to front, on 6,000 random layouts with unions,
  structs, shared parts, recursion and nested messages. It agreed on the first row's bytes, payload
  and table, on `(unreachable)`, on the payload and table that drops and pairs free, and on a
  comparison's savings and counts of fields. No message came from the FlatBuffers libraries.
- 72,000 of those streams with bytes changed, and a message cut at every byte. Each got a report or
  an error, with no crash or hang.
- 50 odd layouts: comments in strings, other encodings, keywords as names, and unusual defaults. A
  few rare spellings are refused with status 2: `id: 0X0`, `namespace A . B;`, and `//` comments in
  a file whose lines end in a lone CR.
- Wrong, repeated and mixed `--drop`s, the wrong framing, swapped arguments, links, pipes, closed
  streams and the program's own output. A file that's replaced during a run is read to its old end,
  and one that's truncated stops the run with status 2.
- Sizes: a stream of 930 MB (1.2 s), 30,000 `--bare` files (0.3 s), 50 million offsets to one string
  (7 s, 2 GB), and 500 pairs on a layout of 50,000 tables (0.3 s, 840 MB).

### What's called proved
README.md said that "a figure" is rounded with halves away from zero. That's proved only of a
comparison's figures, as NOTES.md has it. A report's % column is rounded another way: 12 bytes of
8,000 are 0.15%, and print as 0.1. The other rules match their claims.
