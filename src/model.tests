// A slow model of the report. It works from the pieces that were written, and calls none of the
// program's code.
import ./shops { Piece, Shop }

// The numbers in a line of the report, but for the percentage. The path has the labels that lead
// to it in the tree, or just its own.
pub data Line { path: List<Text>, numbers: List<Int> }

fn reach(pieces: [Piece], is_avoided: fn(Int) -> Bool) -> Set<Int> {
  var found = Set<Int>(), waiting: List<Int> = [pieces.size - 1]
  while waiting.pop() is some(id) {
    if found.has(id) or is_avoided(id) { continue }
    found.add(id)
    waiting.extend(pieces[id].targets)
  }

  found
}

// For each piece that can be reached, those that lead to it, and the nearest that cuts it off.
data Graph { pieces: List<Piece>, sources: Map<Int, List<Int>>, dominators: Map<Int, Int> }

fn Graph.new(pieces: [Piece]) -> Graph {
  reachable = reach(pieces, _ => false).keys()
  var sources = Map<Int, List<Int>>(), dominators = Map<Int, Int>()
  for from in reachable {
    for to in pieces[from].targets { sources.get_or_insert(to, []).push(from) }
  }

  // Of the pieces that cut one off, the nearest is the one that leaves the most reachable.
  cuts = reachable.map(cutter => (cutter, reach(pieces, id => id == cutter)))
  for (cutter, left) in cuts.sorted_by(cut => cut.1.size) {
    for id in reachable {
      if id != cutter and not left.has(id) { dominators[id] = cutter }
    }
  }

  Graph { pieces, sources, dominators }
}

fn Graph.sources_of(self, id: Int) -> List<Int> { @sources.get(id) else [] }

// The fields that come last on the routes to a piece.
fn Graph.last_fields(self, id: Int) -> List<Text> {
  if @pieces[id].is_slot { return [@pieces[id].name] }
  @sources_of(id).flat_map(from => @last_fields(from))
}

fn Graph.path_of(self, id: Int) -> List<Text> {
  above = @path_of(@dominators.get(id) else return ["Shop"])
  piece = @pieces[id]
  if piece.is_slot { return above + [piece.name] }
  if @sources_of(id).size == 1 { return above }
  fields = Set.of(@last_fields(id)).keys()
  via = if fields.size == 1 and piece.name != "vtables" { ", via {fields[0]}" } else { "" }
  above + ["(shared {piece.name}{via})"]
}

type Totals {
  rows: Map<List<Text>, List<Int>> = Map(),
  unreachable: Int = 0,
  freed: Map<Text, List<Int>> = Map(),
}

fn add_to(edit sums: List<Int>, amounts: [Int]) {
  sums.grow_to(amounts.size, 0)
  for at, amount in amounts { sums[at] += amount }
}

fn Totals.add(edit self, pieces: [Piece], dropped: [Text]) {
  graph = Graph(pieces)
  reachable = reach(pieces, _ => false)
  var kept = Map.of(dropped, name => (name, reach(pieces, id => pieces[id].name == name)))
  if kept.size > 1 {
    kept["(all of these)"] = reach(pieces, id => dropped.has(pieces[id].name))
  }

  for id, piece in pieces {
    if not reachable.has(id) {
      @unreachable += piece.payload + piece.table + piece.padding + piece.gap
      continue
    }

    // Padding that runs on into unreachable bytes can't be told from them.
    lost = if id > 0 and not reachable.has(id - 1) { piece.gap } else { 0 }
    @unreachable += lost
    padding = piece.padding + piece.gap - lost
    total = piece.payload + piece.table + padding
    amounts: List<Int> = [total, piece.payload, piece.table, padding]
    for name, left in kept {
      add_to(edit @freed.get_or_insert(name, []), if left.has(id) { [0, 0, 0, 0] } else { amounts })
    }

    path = graph.path_of(id)
    shared = if path.any(step => step.starts_with("(shared")) { total } else { 0 }
    for depth in 1..=path.size {
      add_to(edit @rows.get_or_insert(copy path[..depth], []), amounts + [shared])
    }
  }
}

// Returns the rows under a path, each followed by those under it.
fn Totals.lines_under(self, path: [Text]) -> List<Line> {
  @rows
    .map((row, numbers) => Line { path: row, numbers })
    .filter(line => line.path[..line.path.size - 1] == path)
    .sorted_by(line => (-line.numbers[0], line.path[path.size][..]))
    .flat_map(line => [line] + @lines_under(line.path))
}

pub fn expected_lines(shops: [Shop], dropped: [Text]) -> List<Line> {
  var totals = Totals {}
  for shop in shops { totals.add(shop.pieces, dropped) }
  totals.lines_under([])
    + [Line { path: ["(unreachable)"], numbers: [totals.unreachable] }]
    + totals.freed.map((name, numbers) => Line { path: [name], numbers })
}

pub fn parse_report(text: Str) -> List<Line> {
  var lines = List<Line>(), path = List<Text>()
  tree_column = text.lines()[2].size + 2
  for line in text.lines()[2..] {
    numbers = line.words().filter_map(word => word.replace(",", "").to_int())
    if numbers.is_empty() { continue }
    label_at = line.bytes.find_where(byte => byte.is_letter() or byte == '(') else panic("no label")
    path.truncate(
      if line.bytes.is_ascii() { 0 } else { (line[..label_at].char_count() - tree_column) / 3 }
    )
    path.push(line[label_at..])
    lines.push(Line { path, numbers })
  }

  lines
}
