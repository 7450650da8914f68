// A slow model of the report and the comparison. It works from the pieces that were written, and
// calls none of the program's code.
import ./designs { Design }
import ./samples { Piece, Sample }

// The numbers in a line of the report, but for the percentage. The path has the labels that lead
// to it in the tree, or just its own.
pub data Line { path: List<Text>, numbers: List<Int> }

const overlap = "(overlapping parts)"

fn header_of(pieces: [Piece]) -> Int {
  pieces.find_where(piece => piece.name == "header") else panic("no header")
}

fn reach(pieces: [Piece], is_avoided: fn(Int) -> Bool) -> Set<Int> {
  var found = Set<Int>(), waiting = List<Int>()
  waiting.push(header_of(pieces))
  while waiting.pop() is some(id) {
    if found.has(id) or is_avoided(id) { continue }
    found.add(id)
    waiting.extend(pieces[id].targets)
  }

  found
}

// What's left once these fields and pairs are dropped. A piece is visited again for each field that
// holds it, as if each had its own copy.
fn left_without(pieces: [Piece], dropped: [Text]) -> Set<Int> {
  var visited = Set<(Int, Text)>(), waiting = List<(Int, Text)>()
  waiting.push((header_of(pieces), "no field"))
  while waiting.pop() is some((id, holder)) {
    Piece { name, is_slot, targets, .. } = pieces[id]
    is_dropped = dropped.has(name) or dropped.has("{holder}/{name}")
    if is_dropped or visited.has((id, holder)) { continue }
    visited.add((id, holder))
    for target in targets {
      waiting.push((target, if is_slot { name } else { holder }))
    }
  }

  Set.of(visited.map(visit => visit.0))
}

// Finds the pieces that share bytes, even by way of others, and has them lead to a new piece that
// takes over those bytes. Returns the pieces that have bytes to be charged for.
fn merge_overlaps(edit pieces: List<Piece>) -> List<Int> {
  var groups = List<List<Int>>()
  for id in reach(pieces, _ => false) {
    touching = groups.filter(group => group.any(other => pieces[id].overlaps(pieces[other])))
    groups.retain(group => not touching.has(group))
    groups.push(touching.flat_map(group => group) + [id])
  }

  var charged = List<Int>()
  for group in groups {
    if group.size > 1 {
      members = group.sorted()
        .map(id => pieces[id])
        .sorted_by(piece => (-piece.position, piece.message_end is not none))
      first = members[0]
      size = members.map(piece => first.position - piece.position + piece.size()).max() else 0
      payload = size - first.table - first.padding
      for id in group { pieces[id].targets.push(pieces.size) }
      pieces.push(Piece {
        ..first,
        name: overlap,
        is_slot: false,
        payload,
        targets: [],
        message_end: none,
      })
    }

    charged.push(if group.size > 1 { pieces.size - 1 } else { group[0] })
  }

  charged
}

// For each piece that can be reached, those that lead to it, and the nearest that cuts it off.
data Graph { pieces: List<Piece>, sources: Map<Int, List<Int>>, dominators: Map<Int, Int> }

fn Graph.new(pieces: [Piece]) -> Graph {
  reachable = reach(pieces, _ => false).keys()
  var sources = Map<Int, List<Int>>(), dominators = Map<Int, Int>()
  for from in reachable {
    for to in pieces[from].targets { sources.get_or_insert(to, []).push(from) }
  }

  // Of the pieces that cut one off, the nearest is the one that leaves the most reachable.
  cuts = reachable.map(cutter => (cutter, reach(pieces, id => id == cutter)))
  for (cutter, left) in cuts.sorted_by(cut => cut.1.size) {
    for id in reachable {
      if id != cutter and not left.has(id) { dominators[id] = cutter }
    }
  }

  Graph { pieces, sources, dominators }
}

fn Graph.sources_of(self, id: Int) -> List<Int> { @sources.get(id) else [] }

// The fields that come last on the routes to a piece.
fn Graph.last_fields(self, id: Int) -> List<Text> {
  if @pieces[id].is_slot { return [@pieces[id].name] }
  @sources_of(id).flat_map(from => @last_fields(from))
}

// A row's label, with the shared value's type or else the table that has the field.
data Step { label: Text, type_name: Text, is_shared: Bool = false }

fn Graph.path_of(self, design: Design, id: Int) -> List<Step> {
  root = design.tables[0].name
  above = @path_of(design, @dominators.get(id) else return [Step { label: root, type_name: "" }])
  Piece { name, is_slot, .. } = @pieces[id]
  if is_slot {
    return followed_by(design, above, Step { label: name, type_name: name.cut('.').0 })
  }

  if @sources_of(id).size == 1 { return above }
  if name == overlap { return above + [Step { label: name, type_name: name }] }
  fields = Set.of(@last_fields(id)).keys()
  via = if fields.size == 1 and name != "vtables" { ", via {fields[0]}" } else { "" }
  followed_by(design, above, Step {
    label: "(shared {name}{via})",
    type_name: name,
    is_shared: true,
  })
}

// If the path already has a type that this one both holds and is held by, the step goes beside the
// first such field, or under the first such shared value.
fn followed_by(design: Design, path: [Step], step: Step) -> List<Step> {
  held = design.held_by(step.type_name)
  first = path.find_where(earlier => {
    held.has(earlier.type_name) and design.held_by(earlier.type_name).has(step.type_name)
  }) else return path + [step]

  path[..if path[first].is_shared { first + 1 } else { first }] + [step]
}

// Whether a piece is shared, or belongs to one that is.
fn Graph.is_shared(self, id: Int) -> Bool {
  @sources_of(id).size > 1 or @sources_of(id).any(from => @is_shared(from))
}

// Where each message starts and ends, with each one before those that are in it.
fn extents(pieces: [Piece], size: Int) -> List<(Int, Int)> {
  nested = reach(pieces, _ => false)
    .filter_map(id => (size - pieces[id].position, size - try pieces[id].message_end))
  [(0, size)] + nested.sorted()
}

// Says which piece each byte is charged to, if any. A gap stops where a message ends. It's padding
// if it's all zeros, and shorter than the alignment of what's before it, or else of what's after
// it. If a message ends there, that's its header. Failing those, it's the padding of a field before
// it, if it's shorter than the widest alignment among the fields of that one's table.
fn owners(bytes: [u8], pieces: [Piece], charged: [Int]) -> List<Int?> {
  var owned = List<Int?>.filled(bytes.size, none)
  for id in charged {
    start = bytes.size - pieces[id].position
    for at in start..start + pieces[id].size() { owned[at] = id }
  }

  messages = extents(pieces, bytes.size)
  var padded = List<Int?>()
  for run in List
      .filled_by(bytes.size, at => at)
      .chunks_by(at => (owned[at], messages.count(message => message.1 <= at))) {
    (start, end) = (run[0], run[0] + run.size)
    var owner = owned[start]
    if owner is none and bytes[start..end].all(byte => byte == 0) {
      before =
        neighbor(pieces, owned, messages.first_where(message => message.1 == start)?.0, start - 1)
      after = neighbor(pieces, owned, messages.last_where(message => message.1 == end)?.0, end)
      rounding = table_alignments(pieces, owned[start - 1])
      owner = ([before, after] + rounding).first_where(side => run.size < side.alignment)?.id
    }

    padded.grow_by(run.size, owner)
  }

  padded
}

data Neighbor { id: Int, alignment: Int }

// Returns what has the byte at `header` if there is one, and else the byte at `beside`.
fn neighbor(pieces: [Piece], owned: [Int?], header: Int?, beside: Int) -> Neighbor {
  id = owned[header else beside] else panic("a gap has a piece or a message's end on each side")
  Neighbor { id, alignment: if header is none { pieces[id].alignment } else { 8 } }
}

// If a piece is a field, returns it with the alignment of each field of its table.
fn table_alignments(pieces: [Piece], field: Int?) -> List<Neighbor> {
  id = field else return []
  if not pieces[id].is_slot { return [] }
  owner = pieces.first_where(piece => piece.targets.has(id)) else panic("a field has a table")
  owner.targets
    .filter(other => pieces[other].is_slot)
    .map(other => Neighbor { id, alignment: pieces[other].alignment })
}

// For each unreachable byte in a nested message, returns what has the innermost one's header.
fn headers_of_unreachable_bytes(pieces: [Piece], byte_owners: [Int?]) -> List<Int> {
  nested = extents(pieces, byte_owners.size)[1..]
  var headers = List<Int>()
  for at, owner in byte_owners {
    if owner is none
        and nested.last_where(message => message.0 <= at < message.1) is some((start, _)) {
      headers.push(byte_owners[start] else panic("a header is charged"))
    }
  }

  headers
}

type Totals {
  rows: Map<List<Text>, List<Int>> = Map(),
  unreachable: Int = 0,
  freed: Map<Text, List<Int>> = Map(),
  counts: Map<Text, Int> = Map(),  // By label.
}

fn add_to(edit sums: List<Int>, amounts: [Int]) {
  sums.grow_to(amounts.size, 0)
  for at, amount in amounts { sums[at] += amount }
}

fn Totals.add(edit self, design: Design, sample: Sample, dropped: [Text]) {
  var pieces = copy sample.pieces
  charged = merge_overlaps(edit pieces)
  graph = Graph(pieces)
  reachable = reach(pieces, _ => false).keys()
  var kept = Map.of(dropped, name => (name, left_without(pieces, [name])))
  if kept.size > 1 { kept["(all of these)"] = left_without(pieces, dropped) }

  byte_owners = owners(sample.bytes, pieces, charged)
  @unreachable += byte_owners.count(owner => owner is none)
  unreachable_bytes = headers_of_unreachable_bytes(pieces, byte_owners)
  for name, left in kept {
    count = unreachable_bytes.count(header => not left.has(header))
    add_to(edit @freed.get_or_insert(name, []), [count, count])
  }

  for name in [design.tables[0].name[..], "(unreachable)"] { @counts.increment(name) }
  for id in reachable {
    (payload, table) = if charged.has(id) { (pieces[id].payload, pieces[id].table) } else { (0, 0) }
    total = byte_owners.count(owner => owner == id)
    amounts: List<Int> = [total, payload, table, total - payload - table]
    for name, left in kept {
      add_to(edit @freed.get_or_insert(name, []), if left.has(id) { [0, 0, 0, 0] } else { amounts })
    }

    path = graph.path_of(design, id).map(step => step.label)
    shared = if graph.is_shared(id) { total } else { 0 }
    for depth in 1..=path.size {
      add_to(edit @rows.get_or_insert(copy path[..depth], []), amounts + [shared])
    }

    if graph.sources_of(id).size > 1 { @counts.increment(path[path.size - 1]) }
    slots = pieces[id].targets.filter(target => pieces[target].is_slot)
    for field in Set.of(slots.map(slot => pieces[slot].name)) { @counts.increment(field) }
  }
}

// Returns the rows under a path, each followed by those under it.
fn Totals.lines_under(self, path: [Text]) -> List<Line> {
  @rows
    .map((row, numbers) => Line { path: row, numbers })
    .filter(line => line.path[..line.path.size - 1] == path)
    .sorted_by(line => (-line.numbers[0], line.path[path.size][..]))
    .flat_map(line => [line] + @lines_under(line.path))
}

fn Totals.new(design: Design, samples: [Sample], dropped: [Text]) -> Totals {
  var totals = Totals {}
  for sample in samples { totals.add(design, sample, dropped) }
  totals
}

pub fn expected_lines(design: Design, samples: [Sample], dropped: [Text]) -> List<Line> {
  totals = Totals(design, samples, dropped)
  totals.lines_under([])
    + [Line { path: ["(unreachable)"], numbers: [totals.unreachable] }]
    + totals.freed.map((name, numbers) => Line { path: [name], numbers })
}

pub fn parse_report(text: Str) -> List<Line> {
  lines = text.lines()[2..]
  parse_tables(lines, tree_column: lines[0].size + 2).map(line => Line {
    path: line.path,
    numbers: line.figures.filter_map(figure => figure.replace(",", "").to_int()),
  })
}

// A line of a table, with its figures as they're printed.
pub data PrintedLine { path: List<Text>, figures: List<Text> }

// Leaves out the titles. `tree_column` is where the root's label starts.
fn parse_tables(lines: [Str], tree_column: Int) -> List<PrintedLine> {
  var parsed = List<PrintedLine>(), path = List<Text>()
  for line in lines {
    if line.is_empty() { continue }
    label_at = line.bytes.find_where(byte => byte.is_letter() or byte == '(') else panic("no label")
    figures = line[..label_at].words().filter(word => word.is_ascii()).map(word => copy word)
    if figures.is_empty() { continue }
    path.truncate(
      if line.is_ascii() { 0 } else { (line[..label_at].char_count() - tree_column) / 3 }
    )
    path.push(line[label_at..])
    parsed.push(PrintedLine { path, figures })
  }

  parsed
}

// The tests' samples are small enough for Ints.
data Ratio { top: Int, bottom: Int }

fn Ratio.new(top: Int, bottom: Int) -> Ratio {
  Ratio { top: top / top.gcd(bottom), bottom: bottom / top.gcd(bottom) }
}

fn Ratio.minus(self, other: Ratio) -> Ratio {
  Ratio(@top * other.bottom - other.top * @bottom, @bottom * other.bottom)
}

fn Ratio.times(self, other: Ratio) -> Ratio { Ratio(@top * other.top, @bottom * other.bottom) }
fn Ratio.over(self, other: Ratio) -> Ratio { Ratio(@top * other.bottom, @bottom * other.top) }

fn Ratio.shown(self, places: Int, plus: Str = "") -> Text {
  one = 10.pow(places)
  units = (2 * @top.abs() * one + @bottom) / (2 * @bottom)
  sign = if units == 0 { "" } else if @top < 0 { "-" } else { plus }
  "{sign}{(units / one).with_commas()}.{(units % one).zero_pad(places)}"
}

// One side of a comparison, with everything per message.
data Side { totals: Totals, message_count: Int }

fn Side.average(self, total: Int?) -> Ratio { Ratio(total else 0, @message_count) }
fn Side.bytes(self, path: List<Text>) -> Ratio { @average(@totals.rows.get(path)?.first()) }
fn Side.count(self, name: Str) -> Ratio { @average(@totals.counts.get(name)) }
fn Side.freed(self, name: Str) -> Ratio { @average(@totals.freed.get(name)?.first()) }

// The bytes in the rows of this name, less those in the rows right below them.
fn Side.own(self, name: Str) -> Ratio {
  var total = if name == "(unreachable)" { @totals.unreachable } else { 0 }
  for path, numbers in @totals.rows {
    if path.last() == name { total += numbers[0] }
    if path.get(path.size - 2) == name { total -= numbers[0] }
  }

  @average(total)
}

data Change { path: List<Text>, before: Ratio, now: Ratio }

fn Change.amount(self) -> Ratio { @now.minus(@before) }

fn Change.line(self, more: [Text] = []) -> PrintedLine {
  figures: List<Text> = [@before.shown(1), @now.shown(1), @amount().shown(1, "+")]
  PrintedLine { path: @path, figures: figures + more }
}

fn by_growth(changes: [Change]) -> List<Change> {
  var sorted = changes.sorted_by(change => change.path)
  sorted.sort_with((a, b) => a.amount().minus(b.amount()).top > 0)
  sorted
}

fn changes_under(changes: [Change], path: [Text]) -> List<Change> {
  by_growth(changes.filter(change => change.path[..change.path.size - 1] == path))
    .flat_map(change => [change] + changes_under(changes, change.path))
}

fn own_line(change: Change, count_before: Ratio, count_now: Ratio) -> PrintedLine {
  by_count = if count_before.top == 0 {
    change.amount()
  } else {
    count_now.minus(count_before).times(change.before).over(count_before)
  }

  by_size = change.amount().minus(by_count)
  change.line([
    by_count.shown(1, "+"),
    by_size.shown(1, "+"),
    count_before.shown(2),
    count_now.shown(2),
  ])
}

pub fn expected_comparison(
  design: Design,
  baseline: [Sample],
  samples: [Sample],
  dropped: [Text],
) -> List<PrintedLine> {
  before = Side { totals: Totals(design, baseline, dropped), message_count: baseline.size }
  now = Side { totals: Totals(design, samples, dropped), message_count: samples.size }
  paths = Set.of(before.totals.rows.keys() + now.totals.rows.keys()).keys()
  rows = paths.map(path => Change { path, before: before.bytes(path), now: now.bytes(path) })
  names = Set.of(paths.map(path => path[path.size - 1]) + ["(unreachable)"]).keys()
  own = names.map(name => Change { path: [name], before: before.own(name), now: now.own(name) })
  savings = now.totals.freed.map((name, _) => Change {
    path: [name],
    before: before.freed(name),
    now: now.freed(name),
  })

  (changes_under(rows, []) + own.last_items(1)).map(change => change.line())
    + by_growth(own)
      .map(change => own_line(change, before.count(change.path[0]), now.count(change.path[0])))
    + savings.map(change => change.line())
}

pub fn parse_comparison(text: Str) -> List<PrintedLine> {
  lines = text.lines()[3..]
  parse_tables(lines, tree_column: lines[0].trim_suffix("bytes per message").size)
}
