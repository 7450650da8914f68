// Compares the printed report with a slow model, which works from the pieces that were written.
import ./helpers { layout_of }
import ./report
import ./shops { Piece, Shop, random_shop, shop_layout }

fn reach(pieces: [Piece], is_avoided: fn(Int) -> Bool) -> Set<Int> {
  var found = Set<Int>(), waiting: List<Int> = [pieces.size - 1]
  while waiting.pop() is some(id) {
    if found.has(id) or is_avoided(id) { continue }
    found.add(id)
    waiting.extend(pieces[id].targets)
  }

  found
}

fn sources(pieces: [Piece], id: Int) -> List<Int> {
  reach(pieces, _ => false)
    .keys()
    .flat_map(from => pieces[from].targets.filter(to => to == id).map(_ => from))
}

// Of the pieces that cut this one off, the nearest is the one that leaves the most reachable.
fn dominator(pieces: [Piece], id: Int) -> Int {
  cutters = reach(pieces, _ => false)
    .keys()
    .filter(other => other != id and not reach(pieces, at => at == other).has(id))
  cutters.max_by(other => reach(pieces, at => at == other).size)
    else panic("the header cuts off all")
}

// The fields that come last on the routes to a piece.
fn last_fields(pieces: [Piece], id: Int) -> List<Text> {
  if pieces[id].is_slot { return [pieces[id].name] }
  sources(pieces, id).flat_map(from => last_fields(pieces, from))
}

fn path_of(pieces: [Piece], id: Int) -> List<Text> {
  if id == pieces.size - 1 { return ["Shop"] }
  piece = pieces[id]
  above = path_of(pieces, dominator(pieces, id))
  if piece.is_slot { return above + [piece.name] }
  if sources(pieces, id).size == 1 { return above }
  fields = Set.of(last_fields(pieces, id)).keys()
  via = if fields.size == 1 and piece.name != "vtables" { ", via {fields[0]}" } else { "" }
  above + ["(shared {piece.name}{via})"]
}

// The numbers in each line of a report, but for the percentage, by the line's path.
type Lines = Map<Text, List<Int>>

fn add_to(edit lines: Lines, path: Str, amounts: [Int]) {
  edit sums = lines.get_or_insert(path, List.filled(amounts.size, 0))
  for at, amount in amounts { sums[at] += amount }
}

fn add_model(edit lines: Lines, shop: Shop, dropped: Str) {
  pieces = shop.pieces
  reachable = reach(pieces, _ => false)
  kept = reach(pieces, id => pieces[id].name == dropped)
  add_to(edit lines, "(unreachable)", [0])
  add_to(edit lines, dropped, [0, 0, 0, 0])
  for id, piece in pieces {
    if not reachable.has(id) {
      add_to(edit lines, "(unreachable)", [piece.payload + piece.table + piece.padding + piece.gap])
      continue
    }

    // Padding that runs on into unreachable bytes can't be told from them.
    lost = if id > 0 and not reachable.has(id - 1) { piece.gap } else { 0 }
    add_to(edit lines, "(unreachable)", [lost])
    padding = piece.padding + piece.gap - lost
    total = piece.payload + piece.table + padding
    amounts: List<Int> = [total, piece.payload, piece.table, padding]
    if not kept.has(id) { add_to(edit lines, dropped, amounts) }

    path = path_of(pieces, id)
    shared = if path.any(step => step.starts_with("(shared")) { total } else { 0 }
    for depth in 1..=path.size {
      add_to(edit lines, path[..depth].join("/"), amounts + [shared])
    }
  }
}

fn parse_report(text: Str) -> Lines {
  var lines = Map<Text, List<Int>>(), path = List<Text>()
  tree_column = text.lines()[2].size + 2
  for line in text.lines()[2..] {
    numbers = line.words().filter_map(word => word.replace(",", "").to_int())
    if numbers.is_empty() { continue }
    label_at = line.bytes.find_where(byte => byte.is_letter() or byte == '(') else panic("no label")
    path.truncate(
      if line.bytes.is_ascii() { 0 } else { (line[..label_at].char_count() - tree_column) / 3 }
    )
    path.push(line[label_at..])
    lines[path.join("/")] = numbers
  }

  lines
}

test "the report matches a slow model" (first_seed: u16, second_seed: u16, choice: u8) {
  layout = layout_of(shop_layout)
  dropped = layout.fields[Int(choice) % layout.fields.size].name
  var survey = Survey(layout, [dropped]), expected = Map<Text, List<Int>>()
  for seed in [first_seed, second_seed] {
    shop = random_shop(seed)
    survey.add(shop.bytes, :size_prefixed)
    add_model(edit expected, shop, dropped)
  }

  expect parse_report(report.text(survey)) == expected
}

test "a message with any bytes changed is refused, or still adds up" (
  seed: u8,
  changes: List<(u16, u8)>,
) {
  var bytes = random_shop(seed).bytes
  for (at, byte) in changes.first_items(3) { bytes[Int(at) % bytes.size] = byte }
  var survey = Survey(layout_of(shop_layout), ["Shop.items"])
  survey.add(bytes, :size_prefixed) catch _ {
    expect survey.tree.input_size == 0
    return
  }

  totals = parse_report(report.text(survey)).filter_map((path, numbers) => {
    if path is "Shop" | "(unreachable)" { numbers[0] } else { none }
  })

  expect totals.sum() == bytes.size
}
