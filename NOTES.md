# Notes

## Open questions about the spec
- **Does rule 11 cover an unrelated `force_align`?** No. A header is aligned as widely as anything
  in the layout, so such a type still changes which zeros at a message's end are padding. That's one
  of the gaps in REVIEWS.md that are to stay as they are.

## Rules that must always hold
1. The bytes in the report add up to the size of my input, exactly, and no byte of a nested message
   is counted twice.
2. A part that several fields share is counted once. It's listed as shared, under the nearest part
   that every route to it passes through, and never as one field's own.
3. Bytes that nothing leads to are listed apart, and no field's row has them.
4. I'm never told that a removal frees a part that a remaining field can still reach, and every part
   that none can reach is counted as freed, inside nested messages as well as outside. Parts that
   overlap count as one part, and are freed together.
5. Only totals are kept between messages, so a longer stream needs no more memory.
6. A damaged message or layout gets an error that says where, and never a crash or a hang.
7. However deeply messages nest, there's no crash or hang, and the layout limits the rows.
8. In a comparison, before rounding, the changes in own bytes add up exactly to the change in the
   average message, and each line's two parts add up to its change.
9. Each side of a comparison has the bytes of its own report, per message. Repeating a sample or
   reordering its messages changes only its heading.
10. A pair never frees more than dropping its second field everywhere does. It frees the same if the
    table isn't the root type and no other field can hold it.
11. If an included schema and those that it includes declare all that it names, no other type
    changes how it's read.
12. No drop frees a byte twice, or a byte of a part that a remaining field can reach.

## Other rules
- The format is FlatBuffers, with a `.fbs` schema as the layout.
- A saving is the bytes freed, and not what writing the messages again would save.
- A message that doesn't fit the layout stops the run, with no report. That includes a field or a
  union member that the layout lacks, since it could hold an offset to any part.
- Rows have no fixed limit, so rule 5 holds once each path of fields has been met. They fold by the
  layout, even if no message has one of the tables inside another.
- A gap is padding if it's all zeros and shorter than the alignment of the part before it, or else
  of the part after it, and is charged to that part. At a message's end, the header stands for the
  part after it. Failing those, zeros right after a field are its padding if they're shorter than
  the widest alignment among the fields that its table has in the message, unless that field is in
  `(overlapping parts)`. An offset's alignment is 4, whatever it leads to. Any other gap is
  unreachable as a whole, with whatever padding is in it.
- The header (size, root offset and file identifier) is charged to the root's row. A message needn't
  have the layout's file identifier.
- A nested message is read by the same rules. Its header is its vector's length, its root offset and
  any identifier. A gap stops at the vector's edge, and to the gaps outside, the vector is one part
  that's aligned as widely as a header. Their padding is charged to its header.
- A nested message whose header is in `(overlapping parts)` keeps its unreachable bytes until that
  part is freed. If two nested messages cross, the one that starts last counts as the innermost.
- An empty `nested_flatbuffer` vector holds no message, so it's a plain vector: it gets no wider
  padding, and is `(shared [ubyte])` if it's shared.
- An offset may lead into a nested message from outside. The part is then shared like any other, and
  still has to stay in the vector.
- `nested_flatbuffer`'s name is looked up as a field's type is. The layout is refused if there's no
  name, it isn't a table's, or the field isn't `[ubyte]` or `[uint8]`.
- A struct is one value, so its members have no rows and can't be dropped. A union's tag and offset
  are one field, and the offset isn't followed if the tag is 0.
- A vector of unions takes two ids, as a union does, and a message that has either is refused at the
  table that has it. `--drop` may name it, and frees 0. Its members count as held, when rows fold
  and when it's the first of a pair.
- A pair, `--drop A.b/C.d`, removes `C.d` from the tables that `A.b` holds: its table, those in its
  vector, its union's member or its nested message's root, and none further down. No field holds the
  outermost root. A table keeps `C.d` while any remaining field that isn't paired with it holds it.
- So a pair frees nothing of a table that another field holds too, as when one `Hit` is both an ad
  and an ordinary result. `(all of these)` frees that `Hit`'s snippet only if the other drops take
  `Results.hits` away, or the snippet from it. Nothing is subtracted for the copy that the ads would
  need to have a `Hit` without one.
- A `--drop` is refused before any message is read if it has more than one `/`, or else if the
  layout lacks its first field, or else its second, or else if the first can't hold the second's
  table. If several are wrong, the error is that of the first, in the order given.
- A vtable's entries stay with the vtable, so dropping a field doesn't free its entry.
- Two fields of one table that overlap and start at different bytes are damage, at the first byte
  that they share. The error has the earlier field first, and a union's are `T.u's tag` and
  `T.u's offset`. It's given in place of other damage, such as a bad offset, that's found once the
  table's first field has been read.
- Other parts that overlap, such as one string that's also read as `[ubyte]`, count as one shared
  part, `(overlapping parts)`, which is freed only when none of them can be reached. It has the
  table bytes and padding of the first of them, and the rest is payload. A string comes before a
  vector that starts at the same byte. One vector also counts as two that overlap if its fields
  differ in its type, as `[byte]` and `[ubyte]` do, or in `force_align`, unless both nest the same
  table. If one field reads a nested message as plain bytes, all of it is such a part.
- A message is refused if its parts overlap so much that their sizes add up to over 8 times its own,
  since it could take quadratic time. The parts of its nested messages count toward that, and have
  no limit of their own. So a message that's nested about 16 deep is refused if another field also
  reads each level as plain bytes. Alignment, UTF-8 and `required` aren't checked.
- The fields of tables that hold each other are listed side by side, under the row that first leads
  to one of them. So are such tables when they're shared, and the shared vectors and nested messages
  that they hold each other by. Such a shared row has one more level, for all that's below it. So
  the layout limits how many rows there can be: one for each path, made when a message first uses
  it.
- A layout's comments may be in any encoding that extends ASCII.
- A `deprecated` field that's still in a message is charged like any other.
- The two spellings of a scalar are one type. Rows and errors use the one without digits, so
  `[int32]` shows as `[int]`.
- A type is named with its namespace only if another has the same name. `--drop` takes that name.
- An `include` line may stand for LAYOUT too, and a `native_include` line stands for nothing. Both
  `/` and `\` end a folder. The scalars and `string` are among every schema's own types. Two types
  with the same full name are refused, even if neither's schema includes the other's.
- A struct has to be declared before a struct that holds it, so give `--include` files in that
  order. Only LAYOUT's own `root_type` and `file_identifier` count for the outermost message.
- A report's rows are sorted by size, and then by name. A field that no message has gets no row.
- A comparison has each row that either sample's report would have, with 0 for a sample that lacks
  it. Rows under one parent are sorted by change, largest growth first, and then by name, and
  `(unreachable)` is last. Lines of own bytes are sorted so too, with `(unreachable)` among them.
- Shared vectors that differ only in `force_align` have two rows with one name. In a comparison's
  tree, each is paired with its own kind, and if their changes tie, they're in the layout's order.
  They have one line of own bytes.
- A field counts once for each table that has it, even if its bytes are in `(overlapping parts)`. A
  shared table is one table. A union counts once, whether the table has its tag, its offset or both.
  A shared or overlapping part counts once, and the root and `(unreachable)` once a message.
- A comparison's figures and orders are exact. They're rounded only to print, counts to two decimals
  and the rest to one, with halves away from zero. A change that prints as `0.0` has no sign.
- If both samples would read standard input, neither is read. Only `-` and a missing FILE count as
  that, and not a path such as /dev/stdin.
- The baseline is read first. If it has no messages, that's reported, with status 2, and the other
  sample isn't read, even if it's damaged.
