// Writes a survey's totals for a person to read.
import unicode
import ./billing { bytes_in }
import ./layout { Layout }
import ./removal { Removal }
import ./survey { Survey }
import ./tree { Row, RowId, Step, Tree }

pub fn text(survey: Survey) -> Text {
  tree = survey.tree
  var output = "{heading(tree)}\n\n{tree_table(tree)}"
  if not survey.removals.is_empty() { output.add("\n{removals_table(survey.removals, tree)}") }
  output
}

pub fn heading(tree: Tree) -> Text {
  "{tree.message_count.with_noun("message", "messages")}, {tree.input_size.with_commas()} bytes"
}

// Returns the rows with the costs of everything under them added in.
pub fn roll_up(tree: Tree) -> List<Row> {
  require tree.rows.size > 0, every id in 1..tree.rows.size { tree.rows[id].parent < id }

  // The report's first row and its unreachable bytes add up to the input.
  claim result.size > 0 and bytes_in(result[0].cost) + tree.unreachable == tree.input_size

  var rows = copy tree.rows
  for id in reverse 1..rows.size {
    invariant rows[..id].sum(row => bytes_in(row.cost)) + tree.unreachable == tree.input_size

    row = rows[id]
    rows[row.parent].cost.add(row.cost)
    rows[row.parent].shared += row.shared
  }

  rows
}

data Line { row: RowId, indent: Text, branch: Text }

// Visits a tree's rows as they're printed, each with the branches that are drawn before its label.
// The rows under one parent go by their keys.
pub fn outline<K: Ordered>(parents: [RowId], key: fn(RowId) -> K, visit: fn(RowId, Str)) {
  var children = List.filled(parents.size, List<RowId>())
  for id in 1..parents.size { children[parents[id]].push(u32(id)) }

  var waiting: List<Line> = [Line { row: 0, indent: "", branch: "" }]
  while waiting.pop() is some(line) {
    visit(line.row, line.branch)

    // The first to be printed is pushed last.
    below = children[line.row].sorted_by(key)
    for at, row in reverse below {
      (branch, indent) = if at + 1 == below.size { ("└─ ", "   ") } else { ("├─ ", "│  ") }
      waiting.push(Line { row, indent: line.indent + indent, branch: line.indent + branch })
    }
  }
}

fn tree_table(tree: Tree) -> Text {
  rows = roll_up(tree)
  labels = rows.map(row => label(tree.layout, row.step))
  var cells: List<List<Text>> = [["bytes", "%", "payload", "table", "padding", "shared", ""]]
  outline(
    rows.map(row => row.parent),
    id => (-rows[id].cost.total(), labels[id][..]),
    (id, branch) => {
      Row { cost, shared, .. } = rows[id]
      amounts = [cost.payload, cost.table, cost.padding, shared].map(n => n.with_commas())
      cells.push(size_cells(cost.total(), tree) + amounts + ["{branch}{labels[id]}"])
    },
  )

  cells.push(size_cells(tree.unreachable, tree) + ["", "", "", "", "(unreachable)"])
  unicode.format_table(cells, [:right; 6])
}

fn removals_table(removals: [Removal], tree: Tree) -> Text {
  var cells: List<List<Text>> = [["freed", "%", "payload", "table", "padding", "by dropping"]]
  for Removal { name, freed, .. } in removals {
    amounts = [freed.payload, freed.table, freed.padding].map(n => n.with_commas())
    cells.push(size_cells(freed.total(), tree) + amounts + [name])
  }

  unicode.format_table(cells, [:right; 5])
}

// Returns a number of bytes, and its share of the input.
fn size_cells(bytes: Int, tree: Tree) -> List<Text> {
  percent = if bytes == 0 { 0.0 } else { 100.0 * F64(bytes) / F64(tree.input_size) }
  [bytes.with_commas(), percent.to_fixed(1)]
}

pub fn label(layout: Layout, step: Step) -> Text {
  match step {
    :message => layout.types[layout.root].name
    :field(field) => layout.fields[field].name
    :shared(:value(type_id), some(field)) =>
      "(shared {layout.types[type_id].name}, via {layout.fields[field].name})"
    :shared(:value(type_id), none) => "(shared {layout.types[type_id].name})"
    :shared(:vtable, _) => "(shared vtables)"
    :shared(:overlap, _) => "(overlapping parts)"
    :shared(:header | :slot(_, _), _) => panic("a header or a slot never has two links")
  }
}
