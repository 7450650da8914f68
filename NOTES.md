# Notes

## Rules that must always hold
1. The bytes in the report add up to the size of my input, exactly, and no byte of a nested message
   is counted twice.
2. A part that several fields share is counted once. It's listed as shared, under the nearest part
   that every route to it passes through, and never as one field's own.
3. Bytes that nothing leads to are listed apart, and no field's row has them.
4. No drop frees a byte twice, or a byte of a part that a remaining field can still reach. Every
   part that none can reach is counted as freed, inside nested messages as well as outside. Parts
   that overlap count as one part, and are freed together.
5. Only totals are kept between messages, and the layout limits the rows, however deeply messages
   nest. So once each path of fields has been met, a longer stream needs no more memory.
6. No message or layout causes a crash or a hang, however deeply messages nest. A damaged one gets
   an error that says where.
7. In a comparison, before rounding, the changes in own bytes add up exactly to the change in the
   average message, and each line's two parts add up to its change.
8. Each side of a comparison has the bytes of its own report, per message. Repeating a sample or
   reordering its messages changes only its heading.
9. A pair never frees more than dropping its second field everywhere does. It frees the same if the
   table isn't the root type and no other field can hold it.
10. If an included schema and those that it includes declare all that it names, no other type
    changes how it's read. This doesn't cover a header's alignment, which is the widest in the whole
    layout.

## Other rules
These are the ones that neither SPEC.md nor README.md gives.

### Layouts
- A layout's comments may be in any encoding that extends ASCII. A lone CR doesn't end a `//`
  comment, and the rare spellings `0X0` and `namespace A . B;` are refused.
- The two spellings of a scalar are one type. Rows and errors use the one without digits, so
  `[int32]` shows as `[int]`.
- A type is named with its namespace only if another has the same name. `--drop` takes that name.
- An `include` line may stand for LAYOUT too, and a `native_include` line stands for nothing. Both
  `/` and `\` end a folder. The scalars and `string` are among every schema's own types. Two types
  with the same full name are refused, even if neither's schema includes the other's.
- A struct has to be declared before a struct that holds it, so give `--include` files in that
  order. Only LAYOUT's own `root_type` and `file_identifier` count for the outermost message.
- `nested_flatbuffer`'s name is looked up as a field's type is. The layout is refused if there's no
  name, it isn't a table's, or the field isn't `[ubyte]` or `[uint8]`.

### Fields and rows
- A report's rows are sorted by size, and then by name. A field that no message has gets no row, and
  a `deprecated` one that's still in a message does get one.
- The header (size, root offset and file identifier) is charged to the root's row.
- A struct is one value, so its members have no rows and can't be dropped. A union's tag and offset
  are one field, and the offset isn't followed if the tag is 0.
- A vector of unions takes two ids, as a union does, and a message that has either is refused at the
  table that has it. `--drop` may name it, and frees 0. Its members count as held, when rows fold
  and when it's the first of a pair.
- Where tables hold each other, the shared vectors and nested messages that they do it by are listed
  side by side too. Such a shared row, or a shared table's, has one more level for all that's below
  it.

### Padding
- A gap is padding if it's all zeros and shorter than the alignment of the part before it, or else
  of the part after it, and is charged to that part. At a message's end, the header stands for the
  part after it. Failing those, zeros right after a field are its padding if they're shorter than
  the widest alignment among the fields that its table has in the message, unless that field is in
  `(overlapping parts)`. An offset's alignment is 4, whatever it leads to. Any other gap is
  unreachable as a whole, with whatever padding is in it.
- A gap stops where a nested message ends. To the gaps outside, its vector is one part that's
  aligned as widely as a header, and their padding is charged to its header.

### Nested messages
- A nested message's header is its vector's length, its root offset and any identifier.
- An empty `nested_flatbuffer` vector is a plain vector: it gets no wider padding, and is
  `(shared [ubyte])` if it's shared.
- An offset may lead into a nested message from outside. The part is then shared like any other, and
  still has to stay in the vector.
- A nested message whose header is in `(overlapping parts)` keeps its unreachable bytes until that
  part is freed. If two nested messages cross, the one that starts last counts as the innermost.

### Overlaps and damage
- When two fields of one table overlap, the damage is at the first byte that they share. The error
  has the earlier field first, and a union's are `T.u's tag` and `T.u's offset`. It's given in place
  of other damage, such as a bad offset, that's found once the table's first field has been read.
- `(overlapping parts)` has the table bytes and padding of the first of its parts, and the rest is
  payload. A string comes before a vector that starts at the same byte.
- One vector counts as two that overlap if its fields differ in its type, as `[byte]` and `[ubyte]`
  do, or in `force_align`, unless both nest the same table. If one field reads a nested message as
  plain bytes, all of it is in `(overlapping parts)`.
- A union member that the layout lacks stops the run, as a field that it lacks does, since either
  could hold an offset to any part. Alignment, UTF-8 and `required` aren't checked.

### Drops
- A vtable's entries stay with the vtable, so dropping a field doesn't free its entry.
- No field holds the outermost root, so no pair takes a field from it.
- Nothing is subtracted from a pair's saving for a shared table that would have to be copied, as
  when one `Hit` is both an ad and an ordinary result, and only the ad is to lose its snippet.
- A wrong `--drop` is refused before any message is read. It's checked for more than one `/`, then
  for its first field, then for its second, and then for whether the first can hold the second's
  table. If several are wrong, the error is that of the first, in the order given.

### Comparisons
- Rows whose changes tie are sorted by name, and `(unreachable)` is last in the tree. Lines of own
  bytes are sorted by change and then by name too, with `(unreachable)` among them.
- Shared vectors that differ only in `force_align` have two rows with one name. Each is matched with
  its own kind in the other sample, and if their changes tie, they're in the layout's order. They
  have one line of own bytes.
- A field counts even if its bytes are in `(overlapping parts)`, and a union counts whether its
  table has its tag, its offset or both.
- Counts print with two decimals, and the rest with one. A change that prints as `0.0` has no sign.
- If both samples would read standard input, neither is read. Only `-` and a missing FILE count as
  that, and not a path such as /dev/stdin.
- The baseline is read first. If it has no messages, that's reported, and the other sample isn't
  read, even if it's damaged.
