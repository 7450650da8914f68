# wherebytes

wherebytes shows where the bytes of [FlatBuffers](https://flatbuffers.dev) messages go. Use it when
your messages are too large, or keep growing, and you don't know which fields are to blame. You give
it a schema, which this page calls the **layout**, and some sample messages. It charges every byte
to a field, lists shared parts and unreachable bytes apart, and estimates what dropping fields would
save. If you also give it an earlier sample, it shows which fields grew.

## Try it
Build it from the top of this repository:

    stet build -o tmp/wherebytes

Then make up 1,000 search results, and ask where their bytes go and what dropping two fields would
save:

    python3 examples/samples.py 1000 > tmp/results.bin
    tmp/wherebytes examples/search.fbs tmp/results.bin --drop Hit.site --drop Results.top_site

```
1,000 messages, 4,650,456 bytes

    bytes      %    payload    table  padding     shared
4,650,456  100.0  3,980,626  559,825  110,005  1,095,008  Results
4,250,896   91.4  3,656,559  491,825  102,512    755,128  ├─ Results.hits
1,702,656   36.6  1,597,532   90,000   15,124          0  │  ├─ Hit.snippet
  931,364   20.0    822,789   97,603   10,972          0  │  ├─ Hit.site
  814,560   17.5    787,130   21,944    5,486          0  │  │  ├─ Site.icon
   65,832    1.4     35,659   24,687    5,486          0  │  │  └─ Site.host
  712,896   15.3    658,596   45,612    8,688    712,896  │  ├─ (shared Site, via Hit.site)
  652,080   14.0    630,360   17,376    4,344    652,080  │  │  ├─ Site.icon
   52,128    1.1     28,236   19,548    4,344     52,128  │  │  └─ Site.host
  549,600   11.8    444,198   90,000   15,402          0  │  ├─ Hit.title
  100,604    2.2     80,000        0   20,604          0  │  ├─ Hit.id
   80,000    1.7     50,000        0   30,000          0  │  ├─ Hit.score
   43,224    0.9        806   42,015      403          0  │  ├─ Hit.language
   31,680    0.7          0   31,680        0     31,680  │  ├─ (shared vtables)
   10,552    0.2      2,638    6,595    1,319     10,552  │  └─ (shared string, via Hit.language)
  331,880    7.1    306,880   21,000    4,000    331,880  ├─ (shared Site)
  303,880    6.5    293,880    8,000    2,000    303,880  │  ├─ Site.icon
   24,000    0.5     13,000    9,000    2,000     24,000  │  └─ Site.host
   27,680    0.6     17,187    9,000    1,493          0  ├─ Results.query
    8,000    0.2          0    8,000        0      8,000  ├─ (shared vtables)
    4,000    0.1          0    4,000        0          0  └─ Results.top_site
        0    0.0                                          (unreachable)

    freed     %    payload    table  padding  by dropping
1,644,260  35.4  1,481,385  143,215   19,660  Hit.site
    4,000   0.1          0    4,000        0  Results.top_site
1,988,140  42.8  1,788,265  176,215   23,660  (all of these)
```

The first table says that the hits are 91.4% of the bytes, and that their snippets are the largest
share of that. The second says that dropping both fields would free 42.8%.

## Options
    wherebytes [options] LAYOUT [FILE...]

LAYOUT is a `.fbs` schema. Each FILE is a stream of messages with a 32-bit little-endian size before
each, as `FinishSizePrefixed` writes them. If you name no FILE, it reads standard input.

| Option | What it does |
|-|-|
| `-d`, `--drop TABLE.FIELD` | Estimate what removing this field would save. Repeat it for more. |
| `-d`, `--drop TABLE.FIELD/TABLE.FIELD` | Do the same for the second field, but only in the tables that the first holds. |
| `-b`, `--baseline FILE` | Compare with these earlier messages, in place of the report. Repeat it for more files. `-` is standard input. |
| `-i`, `--include SCHEMA` | Read a schema that LAYOUT includes. An `include` line alone reads no file. |
| `--bare` | Read each FILE as one message, with no size before it. |

## Reading the report
A message is made of **parts**: its header, tables, fields, vtables, strings and vectors. A
**route** is a way from the header to a part.

- Each row includes the rows under it. `(unreachable)` has the bytes that nothing leads to, and it
  and the first row add up to the input.
- The **payload** column counts the values themselves. The **table** column counts the format's
  bookkeeping: the header, vtables, offsets, lengths, union tags and the zeros that end strings. The
  **padding** column counts the bytes that are there for alignment.
- A part that several offsets lead to is in a `(shared …)` row, under its **dominator**, which is
  the nearest part that every route to it passes through. `via` names the field, if all the routes
  end in the same one. The **shared** column says how many of a row's bytes are in such parts.
- Parts that share bytes, such as one string that's also read as `[ubyte]`, count as one shared
  part, in an `(overlapping parts)` row.
- A vector with `nested_flatbuffer: "Doc"` is read as a message of its own, to any depth, unless
  it's empty. Its header and root table are in the vector's row, which is `(shared nested Doc)` if
  it's shared, and its fields are below that. Its unreachable bytes are in `(unreachable)`. It isn't
  in the count of messages, and an offset or a part that leaves it is damage.
- Tables that hold each other have endless paths, so their fields and shared parts are listed side
  by side, where the first of them is met. That goes by the layout, whatever the messages hold.
  Where rows fold like this, a field's row leaves out the fields beside it that it leads to, and
  `--drop` gives the field's whole cost.
- The **freed** column counts the dropped fields, and the parts that no remaining field can reach.
  `(all of these)` is for all the drops together. Above, the top site is always some hit's site too,
  so it's only freed when both fields go.
- A drop that frees a nested message's header also frees the unreachable bytes in that message, as
  payload, so it can free more than its row has. Each goes with the innermost message that it's in,
  and the outermost message's are never freed.

## Dropping a field in one place
`--drop` also takes a pair of fields, as in `Results.ads/Hit.snippet`. That removes the second field
from the tables that the first holds, and leaves it everywhere else. A field holds its table, the
tables in its vector, its union's member or its nested message's root, and not the tables further
down. Pairs and plain drops may be mixed, and work with `--baseline` too.

    tmp/wherebytes examples/search.fbs tmp/results.bin \
      --drop Hit.site/Site.icon --drop Results.top_site/Site.icon | tail -n 4

```
    freed     %    payload   table  padding  by dropping
1,466,640  31.5  1,417,490  39,320    9,830  Hit.site/Site.icon
        0   0.0          0       0        0  Results.top_site/Site.icon
1,770,520  38.1  1,711,370  47,320   11,830  (all of these)
```

A shared table keeps a field while any of its holders still needs it, so one pair frees nothing of a
table that another field holds too. The top site is always some hit's site too, so its icon is only
freed by both pairs together.

## Comparing with a baseline
`--baseline` names an earlier sample, "before", and the usual input is "now". Both are read with the
same layout and options. These later messages have two more hits, and each icon has 100 more bytes:

    python3 examples/samples.py 1000 > tmp/results.bin
    python3 examples/samples.py --hits 12 --icon 250 500 > tmp/later.bin
    tmp/wherebytes --baseline tmp/results.bin examples/search.fbs tmp/later.bin --drop Site.icon

```
before: 1,000 messages, 4,650,456 bytes
now: 500 messages, 2,982,344 bytes

 before      now    change  bytes per message
4,650.5  5,964.7  +1,314.2  Results
4,250.9  5,465.6  +1,214.7  ├─ Results.hits
  712.9  1,221.9    +509.0  │  ├─ (shared Site, via Hit.site)
  652.1  1,142.1    +490.0  │  │  ├─ Site.icon
   52.1     68.4     +16.3  │  │  └─ Site.host
1,702.7  2,028.7    +326.1  │  ├─ Hit.snippet
  931.4  1,138.7    +207.4  │  ├─ Hit.site
  814.6  1,018.7    +204.2  │  │  ├─ Site.icon
   65.8     61.7      -4.1  │  │  └─ Site.host
  549.6    661.9    +112.3  │  ├─ Hit.title
  100.6    119.9     +19.3  │  ├─ Hit.id
   80.0     96.0     +16.0  │  ├─ Hit.score
   43.2     50.9      +7.7  │  ├─ Hit.language
   10.6     11.5      +1.0  │  ├─ (shared string, via Hit.language)
   31.7     31.9      +0.3  │  └─ (shared vtables)
  331.9    431.8    +100.0  ├─ (shared Site)
  303.9    403.8    +100.0  │  ├─ Site.icon
   24.0     24.0       0.0  │  └─ Site.host
    8.0      8.0       0.0  ├─ (shared vtables)
    4.0      4.0       0.0  ├─ Results.top_site
   27.7     27.2      -0.5  └─ Results.query
    0.0      0.0       0.0  (unreachable)

 before      now  change  by count  by size  count before  count now  own bytes per message
1,770.5  2,564.7  +794.2    +151.8   +642.4          5.92       6.42  Site.icon
1,702.7  2,028.7  +326.1    +340.5    -14.5         10.00      12.00  Hit.snippet
  549.6    661.9  +112.3    +109.9     +2.4         10.00      12.00  Hit.title
  100.6    119.9   +19.3     +20.1     -0.9         10.00      12.00  Hit.id
   80.0     96.0   +16.0     +16.0      0.0         10.00      12.00  Hit.score
   88.3    104.1   +15.7       0.0    +15.7          1.00       1.00  Results.hits
  142.0    154.1   +12.2     +12.2      0.0          5.92       6.42  Site.host
   43.2     50.9    +7.7      +8.6     -1.0         10.00      12.00  Hit.language
   51.0     58.3    +7.3     +10.2     -2.9         10.00      12.00  Hit.site
    8.7     11.4    +2.7      +2.7      0.0          2.17       2.85  (shared Site, via Hit.site)
   10.6     11.5    +1.0      +1.0      0.0          1.32       1.44  (shared string, via Hit.language)
   39.7     39.9    +0.3      +0.2      0.0          2.98       3.00  (shared vtables)
    4.0      4.0     0.0       0.0      0.0          1.00       1.00  (shared Site)
    0.0      0.0     0.0       0.0      0.0          1.00       1.00  (unreachable)
   28.0     28.0     0.0       0.0      0.0          1.00       1.00  Results
    4.0      4.0     0.0       0.0      0.0          1.00       1.00  Results.top_site
   27.7     27.2    -0.5       0.0     -0.5          1.00       1.00  Results.query

 before      now  change  freed per message by dropping
1,770.5  2,564.7  +794.2  Site.icon
```

`Hit.snippet` grew **by count**, since there are more hits. `Site.icon` grew mostly **by size**:
6.42 icons a message, at 100 more bytes each.

- The tree has each row that either sample's report would have, per message, with the largest growth
  first. A row that a sample lacks is 0 there.
- A row's **own bytes** are those that aren't in a row below it. The second table adds them up by
  name, so the three rows of `Site.icon` are one line. Before rounding, its changes add up to the
  change in the average message.
- A field **counts** once for each table that has it. A shared table is one table, and a union's tag
  and offset are one field. A vector counts once however long it is, so the offsets and table
  headers of the extra hits are in `Results.hits`, by size. A `(shared …)` or `(overlapping parts)`
  line counts each such part once, and the root and `(unreachable)` count once a message.
- **by count** is what the change in count would cost at the old average size: (count now − count
  before) × before ÷ count before. If the count before is 0, it's the whole change. **by size** is
  the rest.
- The last table is only there with `--drop`, and has the bytes **freed** per message.
- Figures and orders are worked out exactly, and rounded only to print, with halves away from zero.
  So the printed figures may not quite add up.

## Layouts in several files
No file is read unless you name it, so give each schema that LAYOUT includes with `--include`.

A name in such a schema is looked up first among that schema's own types and those of the schemas
that it includes, directly or not. An `include` line stands for each given schema with that file
name, ignoring folders on both sides. If nothing fits, the name is looked up among all the types, as
LAYOUT's names are.

## Errors
An error stops the run, and no report is printed.

| Exit code | When it's given |
|-|-|
| 1 | A message is damaged, has a field that the layout lacks, or has a vector of unions. |
| 2 | An option or the layout is wrong, or a file can't be read. In a comparison, a sample has no messages, or both would read standard input. |
| 3 | Output was lost. |

A layout is refused if it has 64-bit offsets, or a union that names its tag's type. A `--drop` is
wrong if it has more than two fields, one that the layout lacks, or a first field that can't hold
the second's table.

A message is damaged if two fields of one table overlap and start at different bytes. A union's tag
and offset each count as a field here. That's how an old message often looks after a field's type
has been widened, but it doesn't catch every changed type. A field that's narrower, that's the same
size, or that only grows over padding or another part is read as its new type, and may get a report.

## File identifiers
Where the layout gives a message a file identifier, one that shows another is refused as damaged.
But a message needn't have one, so that's only done if the four bytes after its root offset are all
printable ASCII (32 to 126). A message of another kind that has no identifier, or one with any other
byte, is read as if it were of this kind, and may get a report.

A nested message's identifier is that of LAYOUT, or else of the first `--include`, that has its
table as `root_type` and declares one.

## Limits
### How close a saving is
The **freed** column is about the messages as they are. Writing them again also moves their padding,
and shortens, merges or splits their vtables. That isn't predicted, and it can be most of a small
field's saving. This is every field of the example, on its 1,000 messages:

| Dropped | Freed | Really saved | Freed is off by |
|-|-:|-:|-:|
| `Results.hits` | 4,250,896 | 4,248,752 | +0.1% |
| `Site.icon` | 1,770,520 | 1,754,584 | +0.9% |
| `Hit.snippet` | 1,702,656 | 1,699,320 | +0.2% |
| `Hit.site` | 1,644,260 | 1,648,992 | -0.3% |
| `Hit.title` | 549,600 | 546,176 | +0.6% |
| `Site.host` | 141,960 | 141,960 | +0.0% |
| `Hit.id` | 100,604 | 114,504 | -12.1% |
| `Hit.score` | 80,000 | 80,000 | +0.0% |
| `Hit.language` | 53,776 | 50,856 | +5.7% |
| `Results.query` | 27,680 | 23,928 | +15.7% |
| `Results.top_site` | 4,000 | 16,000 | -75.0% |

The payload is exact for all of them. The rest is off by up to 16 bytes a message, in either
direction, and other layouts and writers may be further off. So if a field's saving is mostly table
bytes and padding, write some messages without it and measure.

Measure for a small scalar too, since its saving can be lost to padding even though it's all
payload. Dropping one of three `bool`s in 1,000 tables frees 1,000 bytes, and really saves 8 to 16.

### Figures that can mislead
- A string that stops being shared grows **by size** in a comparison, though no string is longer.
  You can tell because its `(shared string, …)` line shrinks.
- Any `force_align` in the layout, even an unused one, can make more zeros at a message's end count
  as padding, where they would have been `(unreachable)`.
- A file identifier that the layout doesn't declare is counted as `(unreachable)`.

### Parts that overlap too much
A message is refused if its parts overlap so much that their sizes add up to over 8 times its own,
since it could take quadratic time. The parts of its nested messages count toward that, and have no
limit of their own. So a valid message can be refused if each of its nested levels is also read as
plain bytes. That happens at 8 levels if the innermost has 10 KB, and at about 14 if it's empty.

### Speed and memory
On one core it reads about 300 MB a second of messages like the example's. Memory goes by the
largest message, and by how many values it has: one of 130 MB, with half a million hits, takes
530 MB, but one of 96 MB that's all one-byte fields takes 7.5 GB. It also keeps a row for each path
of fields that it has met. Most layouts have few paths, but they double with each level at which two
fields hold the same kind of table. With pairs, each different first field takes one more byte for
each of a message's values and fields.

## What's proved
The compiler proves the rules in this section for every input.

A message is first split into its parts, and those of its nested messages. Each part is proved to
lie inside the message and to have a route. That the right parts and routes are found, and that a
nested message's parts stay inside its vector, is only tested. The rules below start from what was
found.

The **bytes** of the report's first row and of `(unreachable)` are proved all the way to their
totals. For the other rows and columns, for **freed** and for a comparison, each step below is
proved by itself, and putting the steps together is only tested. So is printing the results.

- **The bytes add up.** The report's first row and `(unreachable)` add up to the size of the
  messages that were read. No part or row is charged a negative amount, in any column.
- **Each part is charged once,** for its own bytes and for padding of at most twice its alignment.
  For a field, the limit is its own alignment plus the widest in its table, and finding that widest
  is only tested. A header may also get the padding at its message's end, which for a nested message
  is on both sides of that end. Parts that overlap are charged together, as one part.
- **Unreachable bytes are in no part.** `(unreachable)` counts at most the bytes that are outside
  every part, and at least the nonzero ones among them. Which zeros are padding is only tested.
- **No overlap among a table's fields is missed,** once their places are listed: a pair is found
  just if two of them overlap and start at different bytes. Listing them, and that every table with
  such a pair is looked at, is only tested.
- **A shared part goes under its dominator,** the nearest part that every route to it passes
  through. It's put in a shared row under that part's row, or higher up if tables hold each other.
  A field goes in its own row, and any other unshared part goes with the part that leads to it.
- **The layout limits the rows.** However long the stream is, the number of rows has a limit that
  depends only on the layout. That limit is exponential: it rules out endless growth, and isn't a
  figure to plan by.
- **A reachable part is never freed, and every other part is.** A part is reachable while some route
  to it avoids the dropped fields. With a pair, a route is cut only where the second field comes
  right after the first. A message's saving is the sum of what its freed parts were charged, and of
  the unreachable bytes that go with them, and is never more than the message's size. Which part
  those bytes go with is only tested. Parts that overlap aren't freed while any of them is
  reachable.
- **A pair frees no more than its second field.** Each part that it frees is also freed by dropping
  that field everywhere. The two should free the same if the table isn't the root type and no other
  field can hold it, but that's only tested.
- **A comparison's changes add up.** The lines of own bytes add up to each sample's size, and before
  rounding, their changes add up to the change in the average message. That each row's bytes go to
  the line of its name is only tested.
- **A change is split exactly.** Given a line's bytes and counts, **by count** follows the formula
  above, and it and **by size** add up to the change. Nothing is by size if the average size is the
  same, and nothing is by count if the count per message is the same and isn't 0. The counting is
  only tested.
- **A comparison's figures are rounded to the nearest,** with halves away from zero, however large
  the samples. This doesn't cover a report's **%** columns, where a half may go either way.

## What's checked at run time
The program checks the indexes and sums that the compiler couldn't prove safe. It also checks that a
part has room for its table bytes and padding, and that a new row names only fields and types of the
layout. A failure would stop the run with no report.

## What's only tested
- The whole report is compared with a slow model's. That uses random layouts and messages, with
  tables that hold each other, nested messages, overlapping parts, unreachable bytes, `--bare` and
  several `--drop`s. It's the check on these things, which the proofs leave out:
  - finding a message's parts and routes, and which of a part's bytes are payload, table or padding
  - which zeros are padding and whose, that a gap stops at a nested message's end, and that only
    parts which share a byte count as overlapping
  - which nested message an unreachable byte is freed with
  - which tables hold each other, the `via` names and the **shared** column
  - that each charge is added to the row that was chosen for its part, adding up the rows below the
    first, and their order
  - the fields and pairs that `--drop` names, that each message counts once toward each saving, and
    how a saving splits into payload, table and padding
- The whole comparison is compared with the same model's. That checks how the two samples' rows are
  matched, their order, the counts and which line a row's bytes go to.
- Random layouts test which tables a field can hold, and so which pairs are refused. Random sets of
  schemas that include each other test which type a name means.
- Random messages test that repeating a sample or reordering its messages changes only its heading,
  and that a message gets the same rows, or is damaged at the same byte, when it's nested.
- Examples test reading schemas, cutting the stream into messages, and printing the numbers.
- Damaged messages and layouts are tested to be refused without a crash or a hang. So are messages
  that show another identifier, have a vector of unions or have fields that overlap from different
  starts.
- The built program is run to see that its real memory doesn't grow with the stream. It's also run
  on a 2 GiB message, a chain of a million tables, one of half a million shared vectors, messages
  nested a million deep, tables of 8,000 fields and a chain of 3,000 schemas.
- Each example on this page is run as it's shown. The real savings under Limits are checked by
  writing the messages again without each field.

The tests' messages were written by hand or by this project's own writers. None came from the
FlatBuffers libraries.

## Working on it
NOTES.md has the rules that must always hold, and the finer points that this page leaves out. To
check a change, run `stet prove --thorough` and then `stet test --thorough --scripts`.

| Step | Where it is in src/ |
|-|-|
| The schemas are parsed, and turned into a layout. | schema, names, layout |
| A message is split into parts, or refused. | reader, with message, tables, overlaps and clashes |
| Each byte is charged to a part. | billing |
| The charges are added to the rows and the savings. | survey, with tree, routes, drops and removal |
| The totals are printed. | report, comparison, figures |

A module's tests are beside it, and those that run the whole command are in src/cases/. The slow
model is src/model.tests, and the scripts in test/ run the built program.
