// The running totals for a stream of messages, as a tree with a row for each path of fields.
import ./billing { Bill, Cost, bytes_in }
import ./layout { Layout }
import ./message { Message, Role }

pub type RowId = u32  // An index into Tree.rows.

// What a row stands for, within its parent. A shared part is named for the field that leads to it
// if only one does, as when every hit's `language` is the same string.
pub type Step = message | field(u32) | shared(Role, via: u32?)

// The costs are the row's own, without those of the rows under it. `shared` says how many of those
// bytes are in shared parts, or in what such a part owns.
pub data Row { parent: RowId, step: Step, cost: Cost = Cost {}, shared: Int = 0 }

pub type Tree {
  pub readonly rows: List<Row> = [Row { parent: 0, step: :message }],
  pub readonly unreachable: Int = 0,
  pub readonly input_size: Int = 0,
  pub readonly message_count: Int = 0,
  children: Map<(RowId, Step), RowId> = Map(),
  // For each field, its latest lookup in `children`. Most fields have one path, and so skip the
  // Map.
  latest_lookups: List<Lookup?>,
}
  claim @rows.sum(row => bytes_in(row.cost)) + @unreachable == @input_size

data Lookup { from: RowId, row: RowId }

pub fn Tree.new(layout: Layout) -> Tree {
  Tree { latest_lookups: List.filled(layout.fields.size, none) }
}

pub fn Tree.add(edit self, layout: Layout, message: Message, bill: Bill, size: Size) {
  proved require bill.charges.sum(charge => bytes_in(charge.cost)) + bill.unreachable == size
  claim @input_size == old @input_size + size

  places = @place_parts(layout, message)
  for at, charge in bill.charges {
    invariant @rows.sum(row => bytes_in(row.cost)) + @unreachable
      == @input_size + bill.charges[..at].sum(done => bytes_in(done.cost))

    place = places[charge.part]
    @rows[place.row].cost.add(charge.cost)
    if place.is_shared { @rows[place.row].shared += charge.cost.total() }
  }

  @unreachable += bill.unreachable
  @input_size += size
  @message_count += 1
}

// Where a part is charged. `via` is the last field on the way to it, if all routes agree on that.
data Place { row: RowId = 0, via: u32? = none, is_shared: Bool = false }

// A part with one link belongs to the part that leads to it. A part with more is shared, and goes
// in a row of its own under its dominator.
fn Tree.place_parts(edit self, layout: Layout, message: Message) -> List<Place> {
  claim @input_size == old @input_size

  dominators = message.routes.dominators()
  links = message.routes.links
  var places = List.filled(message.parts.size, Place {}), next = 0
  for id in 1..places.size {
    var place = places[links[next].from], link_count = 0
    while next < links.size and links[next].to == id {
      if places[links[next].from].via != place.via { place.via = none }
      link_count += 1
      next += 1
    }

    role = message.parts[id].role
    if link_count > 1 {
      via = if role is :value(_) { place.via } else { none }
      place.row = @child(layout, places[dominators[id]].row, :shared(role, via))
      place.is_shared = true
    } else if role is :slot(field) {
      place.row = @field_row(layout, place.row, field)
      place.via = field
    }

    places[id] = place
  }

  places
}

fn Tree.field_row(edit self, layout: Layout, from: RowId, field: u32) -> RowId {
  claim @input_size == old @input_size

  if @latest_lookups[field] is some(lookup) and lookup.from == from { return lookup.row }
  row = @child(layout, from, :field(field))
  @latest_lookups[field] = Lookup { from, row }
  row
}

fn Tree.child(edit self, layout: Layout, from: RowId, step: Step) -> RowId {
  claim @input_size == old @input_size

  if @children.get((from, step)) is some(row) { return row }
  parent = fold_recursion(layout, @rows, from, step)
  row = @children.get_or_insert((parent, step), u32(@rows.size))
  if row == @rows.size { @rows.push(Row { parent, step }) }
  @children[(from, step)] = row
  row
}

// Tables that hold each other have endless paths, and the tree would grow with the input. So all
// their fields are listed side by side, under the row where the first of those tables was met. So
// are those tables when they're shared, and the shared vectors that they hold each other by.
fn fold_recursion(layout: Layout, rows: [Row], from: RowId, step: Step) -> RowId {
  group = recursion_group(layout, step) else return from
  var parent = from, at = from
  while at != 0 {
    row = rows[at]
    if recursion_group(layout, row.step) == group {
      parent = if row.step is :field(_) { row.parent } else { at }
    }

    at = row.parent
  }

  parent
}

// Returns the group of the table that has this field, or of this shared value.
fn recursion_group(layout: Layout, step: Step) -> Int? {
  match step {
    :field(field) => layout.recursion_groups[layout.fields[field].table]
    :shared(:value(type_id), _) => layout.recursion_groups[type_id]
    :shared(_, _) | :message => none
  }
}
