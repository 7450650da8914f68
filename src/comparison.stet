// Writes how a sample differs from a baseline, for a person to read.
import unicode
import ./billing { bytes_in }
import ./figures {
  MessageCounts, BeforeAndNow, Split, change, growth, per_message, scaled_change, split,
}
import ./removal { Removal }
import ./report { heading, label, outline, roll_up }
import ./survey { Survey }
import ./tree { Row, RowId, Step, Tree }

// The surveys have to have the same layout and the same fields to drop.
pub fn text(before: Survey, now: Survey) -> Text {
  require before.tree.message_count > 0 and now.tree.message_count > 0
  require before.tree.is_counting and now.tree.is_counting

  messages = BeforeAndNow { before: before.tree.message_count, now: now.tree.message_count }
  var output = "before: {heading(before.tree)}\nnow: {heading(now.tree)}\n"
  output.add("\n{tree_table(before.tree, now.tree, messages)}")
  output.add("\n{own_table(before.tree, now.tree, messages)}")
  if not now.removals.is_empty() {
    output.add("\n{removals_table(before.removals, now.removals, messages)}")
  }

  output
}

// Its bytes include those of the rows under it.
data ComparedRow { parent: RowId, step: Step, bytes: BeforeAndNow }

// Each tree numbers its rows as it meets them, so they're matched by their paths.
fn match_rows(before: Tree, now: Tree) -> List<ComparedRow> {
  var rows = List<ComparedRow>(), ids = Map<(RowId, Step), RowId>()
  for row in roll_up(before) {
    ids[(row.parent, row.step)] = u32(rows.size)
    rows.push(ComparedRow {
      parent: row.parent,
      step: row.step,
      bytes: BeforeAndNow { before: row.cost.total() },
    })
  }

  var matched_ids = List<RowId>.filled(now.rows.size, 0)
  for at, row in roll_up(now) {
    parent = matched_ids[row.parent]
    id = ids.get_or_insert((parent, row.step), u32(rows.size))
    if id == rows.size {
      rows.push(ComparedRow { parent, step: row.step, bytes: BeforeAndNow {} })
    }

    rows[id].bytes.now = row.cost.total()
    matched_ids[at] = id
  }

  rows
}

fn tree_table(before: Tree, now: Tree, messages: MessageCounts) -> Text {
  rows = match_rows(before, now)
  labels = rows.map(row => label(now.layout, row.step))
  var cells: List<List<Text>> = [change_titles + ["bytes per message"]]
  outline(
    rows.map(row => row.parent),
    id => (
      -scaled_change(rows[id].bytes, messages),
      labels[id][..],
      place_in_layout(rows[id].step),
    ),
    (id, branch) => cells.push(change_cells(rows[id].bytes, messages) + ["{branch}{labels[id]}"]),
  )

  unreachable = BeforeAndNow { before: before.unreachable, now: now.unreachable }
  cells.push(change_cells(unreachable, messages) + ["(unreachable)"])
  unicode.format_table(cells, [:right; 3])
}

// Two rows can have the same label, as vectors that differ only in force_align do. This orders them
// whichever message comes first.
fn place_in_layout(step: Step) -> (Int, Int) {
  match step {
    :field(field) => (-1, field)
    :shared(:value(type_id), some(field)) => (type_id, field)
    :shared(:value(type_id), none) => (type_id, -1)
    :shared(_, _) | :message => (-1, -1)
  }
}

// The totals for all the rows of one name, without the rows under them.
data Own { bytes: BeforeAndNow = BeforeAndNow {}, count: BeforeAndNow = BeforeAndNow {} }

fn own_totals(before: Tree, now: Tree) -> Map<Text, Own> {
  // Every byte of each sample is in just one line.
  claim bytes_before(result) == before.input_size and bytes_now(result) == now.input_size

  // The changes in own bytes add up to the change in the average message.
  spec messages = BeforeAndNow { before: before.message_count, now: now.message_count }
  claim total_growth(result.values(), messages)
    == growth(before.input_size, now.input_size, messages)

  var totals = Map<Text, Own>()
  totals["(unreachable)"] = Own {
    bytes: BeforeAndNow { before: before.unreachable, now: now.unreachable },
    count: BeforeAndNow { before: before.message_count, now: now.message_count },
  }

  for at, row in before.rows {
    invariant bytes_before(totals) == before.unreachable + bytes_in_rows(before.rows[..at])
    invariant bytes_now(totals) == now.unreachable

    edit own = totals.get_or_insert(label(before.layout, row.step), Own {})
    own.bytes.before += row.cost.total()
    own.count.before += row.count
  }

  for at, row in now.rows {
    invariant bytes_before(totals) == before.input_size
    invariant bytes_now(totals) == now.unreachable + bytes_in_rows(now.rows[..at])

    edit own = totals.get_or_insert(label(now.layout, row.step), Own {})
    own.bytes.now += row.cost.total()
    own.count.now += row.count
  }

  proof growths_add_up(totals.values(), messages)
  totals
}

spec fn bytes_in_rows(rows: [Row]) -> Int { rows.sum(row => bytes_in(row.cost)) }
spec fn bytes_before(totals: Map<Text, Own>) -> Int { totals.values().sum(own => own.bytes.before) }
spec fn bytes_now(totals: Map<Text, Own>) -> Int { totals.values().sum(own => own.bytes.now) }

spec fn total_growth(lines: [Own], messages: BeforeAndNow) -> Int {
  lines.sum(own => growth(own.bytes.before, own.bytes.now, messages))
}

proof fn growths_add_up(lines: [Own], messages: BeforeAndNow) {
  claim total_growth(lines, messages)
    == growth(lines.sum(own => own.bytes.before), lines.sum(own => own.bytes.now), messages)
  decreases lines.size

  if lines.size > 0 { growths_add_up(lines[..lines.size - 1], messages) }
}

fn own_table(before: Tree, now: Tree, messages: MessageCounts) -> Text {
  titles: List<Text> = ["by count", "by size", "count before", "count now", "own bytes per message"]
  var cells: List<List<Text>> = [change_titles + titles]
  lines = own_totals(before, now).entry_list()
  for line in lines.sorted_by(line => (-scaled_change(line.value.bytes, messages), line.key[..])) {
    Own { bytes, count } = line.value
    Split { by_count, by_size } = split(bytes, count, messages)
    details: List<Text> = [
      by_count.signed_text(),
      by_size.signed_text(),
      per_message(count.before, messages.before).text(2),
      per_message(count.now, messages.now).text(2),
    ]

    cells.push(change_cells(bytes, messages) + details + [line.key])
  }

  unicode.format_table(cells, [:right; 7])
}

fn removals_table(before: [Removal], now: [Removal], messages: MessageCounts) -> Text {
  var cells: List<List<Text>> = [change_titles + ["freed per message by dropping"]]
  for at, Removal { name, freed, .. } in now {
    bytes = BeforeAndNow { before: before[at].freed.total(), now: freed.total() }
    cells.push(change_cells(bytes, messages) + [name])
  }

  unicode.format_table(cells, [:right; 3])
}

const change_titles: List<Text> = ["before", "now", "change"]

fn change_cells(bytes: BeforeAndNow, messages: MessageCounts) -> List<Text> {
  [
    per_message(bytes.before, messages.before).text(1),
    per_message(bytes.now, messages.now).text(1),
    change(bytes, messages).signed_text(),
  ]
}
