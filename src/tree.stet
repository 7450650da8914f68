// The running totals for a stream of messages, as a tree with a row for each path of fields.
part proofs/row_limit

import ./billing { Bill, Charge, Cost, bytes_in, bytes_in_gaps, has_no_negative }
import ./layout { Layout }
import ./message { Message, Role }
import ./routes { Link, latest_part }

pub type RowId = u32  // An index into Tree.rows.

// What a row stands for, within its parent. A shared part is named for the field that leads to it
// if only one does, as when every hit's `language` is the same string.
pub type Step = message | field(u32) | shared(Role, via: u32?)

// The costs are the row's own, without those of the rows under it. `shared` says how many of those
// bytes are in shared parts, or in what such a part owns. `count` is how many times its message,
// field or shared part was met, if the tree is counting.
pub data Row { parent: RowId, step: Step, cost: Cost = Cost {}, shared: Int = 0, count: Int = 0 }

pub type Tree {
  pub readonly layout: Layout,
  pub readonly is_counting: Bool,  // Counting takes time, and only a comparison needs it.
  pub readonly rows: List<Row> = [Row { parent: 0, step: :message }],
  pub readonly unreachable: Int = 0,
  pub readonly input_size: Int = 0,
  pub readonly message_count: Int = 0,
  children: Map<(RowId, Step), RowId> = Map(),
  // For each field, its latest lookup in `children`. Most fields have one path, and so skip the
  // Map.
  latest_lookups: List<Lookup?>,
  paths: ProofOnly<List<List<Step>>> = proof_only([[]]),  // The steps that lead to each row.
}
  claim @rows.sum(row => bytes_in(row.cost)) + @unreachable == @input_size
  claim @unreachable >= 0 and every row in @rows {
    has_no_negative(row.cost) and 0 <= row.shared <= bytes_in(row.cost)
  }
  claim are_paths(@rows, @paths)

  // Each row has a path of its own, with at most two steps for types that hold each other.
  claim every path in @paths { is_folded(@layout, path) }
  claim every j in 0..@paths.size {
    every i in 0..j { @paths[i] != @paths[j] }
  }

  // A message that adds no row adds no lookup.
  claim @children.size == @rows.size - 1

  // The lookups have every row, and are never wrong.
  claim every id in 1..@rows.size { @children.has((@rows[id].parent, @rows[id].step)) }
  claim every key, row in @children { leads_to(@layout, @paths, key.0, key.1, row) }
  claim every field, lookup in @latest_lookups {
    if lookup is some(found) {
      field < 1 << 32 and leads_to(@layout, @paths, found.from, :field(u32(field)), found.row)
    }
  }

data Lookup { from: RowId, row: RowId }

// However many messages are added, the layout alone limits what's kept.
claim every tree: Tree { tree.rows.size <= row_limit(tree.layout) } by { rows_are_limited(tree) }

spec fn step_limit(layout: Layout) -> Int {
  (layout.fields.size + 1) * (layout.recursion_groups.size + 3)
}

spec fn row_limit(layout: Layout) -> Int {
  step_limit(layout).power(2 * (layout.recursion_groups.size + 1))
}

pub fn Tree.new(take layout: Layout, is_counting: Bool) -> Tree {
  latest_lookups = List<Lookup?>.filled(layout.fields.size, none)
  Tree { layout, is_counting, latest_lookups }
}

pub fn Tree.add(edit self, message: Message, bill: Bill, size: Size) {
  proved require message.parts.size == message.routes.last_part + 1 and bill.adds_up_to(size)
  claim @input_size == old @input_size + size
    and @unreachable == old @unreachable + bytes_in_gaps(bill.unreachable)

  places = @place_parts(message)
  @add_bill(bill, places, size)
  if @is_counting { @add_counts(message, places) }
}

// This goes by the parts and not by the bill, in which those that overlap have no charges.
fn Tree.add_counts(edit self, message: Message, places: [Place]) {
  @rows[0].count += 1
  for links in message.routes.links.chunks_by(link => link.to) {
    id = links[0].to
    if links.size > 1 or message.starts_field(id) { @rows[places[id].row].count += 1 }
  }
}

fn Tree.add_bill(edit self, bill: Bill, places: [Place], size: Size) {
  proved require bill.adds_up_to(size)
  claim @input_size == old @input_size + size
    and @unreachable == old @unreachable + bytes_in_gaps(bill.unreachable)

  // Each row gets the charges of just the parts that were placed in it.
  claim @rows.size == old @rows.size and every id, row in @rows {
    bytes_in(row.cost) == bytes_in((old @rows)[id].cost) + bytes_placed(bill.charges, places, id)
  }

  for at, charge in bill.charges {
    invariant @rows.sum(row => bytes_in(row.cost)) + @unreachable
      == @input_size + bill.charges[..at].sum(done => bytes_in(done.cost))
    invariant @rows.size == old @rows.size and every id, row in @rows {
      bytes_in(row.cost)
        == bytes_in((old @rows)[id].cost) + bytes_placed(bill.charges[..at], places, id)
    }

    place = places[charge.part]
    @rows[place.row].cost.add(charge.cost)
    if place.is_shared { @rows[place.row].shared += charge.cost.total() }
  }

  @unreachable += bill.unreachable_size()
  @input_size += size
  @message_count += 1
}

spec fn bytes_placed(charges: [Charge], places: [Place], row: Int) -> Int {
  charges.sum(charge => if places.get(charge.part)?.row == row { bytes_in(charge.cost) } else { 0 })
}

// Where a part is charged. `via` is the last field on the way to it, if all routes agree on that.
data Place { row: RowId = 0, via: u32? = none, is_shared: Bool = false }

// A part with one link belongs to the part that leads to it. A part with more is shared, and goes
// in a row of its own under its dominator.
fn Tree.place_parts(edit self, message: Message) -> List<Place> {
  proved require message.parts.size == message.routes.last_part + 1
  claim only_adds_rows(old self, self) and result.size == message.parts.size and result[0].row == 0
  claim every id in 1..result.size {
    is_placed(@layout, @paths, message, result, id, message.routes.dominators()[id])
  }

  dominators = message.routes.dominators()
  links = message.routes.links
  var places = List.filled(message.parts.size, Place {}), next = 0
  for id in 1..places.size {
    invariant only_adds_rows(old self, self) and every place in places { place.row < @rows.size }
    invariant places.size == message.parts.size and places[0].row == 0
    invariant 0 <= next <= links.size and latest_part(links, next) == id - 1
    invariant next == links.size or links[next].to == id
    invariant every done in 1..id {
      is_placed(@layout, @paths, message, places, done, dominators[done])
    }

    spec first = next
    var place = places[links[next].from], link_count = 0
    while next < links.size and links[next].to == id {
      invariant first <= next <= links.size and link_count == next - first
      invariant every at in first..next { links[at].to == id }
      invariant place.row == places[links[first].from].row
        and place.is_shared == places[links[first].from].is_shared

      if places[links[next].from].via != place.via { place.via = none }
      link_count += 1
      next += 1
    }

    prove every at in 0..links.size { (links[at].to == id) == (first <= at < next) }
    prove (link_count > 1) == has_several_links(links, id)
    role = message.parts[id].role
    if link_count > 1 {
      via = if role is :value(_) { place.via } else { none }
      place.row = @child(places[dominators[id]].row, :shared(role, via))
      place.is_shared = true
    } else if role is :slot(field, _) {
      place.row = @field_row(place.row, field)
      place.via = field
    }

    places[id] = place
    prove is_placed(@layout, @paths, message, places, id, dominators[id])
  }

  places
}

spec fn has_several_links(links: [Link], part: Int) -> Bool {
  any j in 0..links.size {
    links[j].to == part and any i in 0..j { links[i].to == part }
  }
}

// Whether a shared part is one step below its dominator's row, in a shared row. Any other part is
// in the row of the part that leads to it, or if it's a slot, one step below that in its field's
// row.
spec fn is_placed(
  layout: Layout,
  paths: [List<Step>],
  message: Message,
  places: [Place],
  id: Int,
  dominator: Int,
) -> Bool {
  if not 0 <= dominator < id < min(places.size, message.parts.size) { return false }
  (place, role) = (places[id], message.parts[id].role)
  if has_several_links(message.routes.links, id) {
    step = Step.shared(role, if role is :value(_) { place.via } else { none })
    return place.is_shared and leads_to(layout, paths, places[dominator].row, step, place.row)
  }

  every link in message.routes.links {
    if link.to == id {
      owner = places[link.from]
      place.is_shared == owner.is_shared
        and if role is :slot(field, _) {
          leads_to(layout, paths, owner.row, :field(field), place.row)
        } else {
          place.row == owner.row
        }
    }
  }
}

fn Tree.field_row(edit self, from: RowId, field: u32) -> RowId {
  proved require from < @rows.size
  claim only_adds_rows(old self, self) and leads_to(@layout, @paths, from, :field(field), result)

  if @latest_lookups[field] is some(lookup) and lookup.from == from { return lookup.row }
  row = @child(from, :field(field))
  @latest_lookups[field] = Lookup { from, row }
  row
}

fn Tree.child(edit self, from: RowId, step: Step) -> RowId {
  proved require from < @rows.size
  claim only_adds_rows(old self, self) and leads_to(@layout, @paths, from, step, result)

  if @children.get((from, step)) is some(row) { return row }
  parent = @fold_recursion(from, step)
  proof folds_once(@layout, @paths[from], step)
  row = @children.get_or_insert((parent, step), u32(@rows.size))
  if row == @rows.size {
    prove every id in 0..@paths.size { @paths[id] != @paths[parent] + [step] }

    @rows.push(Row { parent, step })
    @paths = proof_only(@paths + [@paths[parent] + [step]])
  }

  row
}

// Tables that hold each other have endless paths, and the tree would grow with the input. So all
// their fields are listed side by side, under the row where the first of those tables was met. So
// are those tables when they're shared, and the shared vectors that they hold each other by.
fn Tree.fold_recursion(self, from: RowId, step: Step) -> RowId {
  require is_known(@layout, step)
  proved require from < @rows.size
  claim result <= from
  claim @paths[result] == @paths[from][..kept_steps(@layout, @paths[from], step, 0)]

  group = recursion_group(@layout, step)
  var parent = from, at = from
  while at != 0 {
    invariant at <= from and parent <= from and @paths[at].is_prefix_of(@paths[from])
    invariant @paths[parent]
      == @paths[from][..kept_steps(@layout, @paths[from], step, @paths[at].size)]

    row = @rows[at]
    if recursion_group(@layout, row.step) == group {
      parent = if row.step is :field(_) { row.parent } else { at }
    }

    at = row.parent
  }

  parent
}

// Returns the group of the table that has this field, or of this shared value. Vtables and overlaps
// have none, and lead to no other row.
fn recursion_group(layout: Layout, step: Step) -> Int? {
  claim result == group_of(layout, step)

  match step {
    :field(field) => layout.recursion_groups[layout.fields[field].table]
    :shared(:value(type_id), _) => layout.recursion_groups[type_id]
    :shared(_, _) | :message => none
  }
}

// Whether a step could be below the root's row, and names only what the layout has.
fn is_known(layout: Layout, step: Step) -> Bool {
  match step {
    :field(field) =>
      field < layout.fields.size and layout.fields[field].table < layout.recursion_groups.size
    :shared(:value(type_id), via) => type_id < layout.recursion_groups.size
      and (via is not some(field) or field < layout.fields.size)
    :shared(:vtable | :overlap, via) => via is none
    :shared(:header | :slot(_, _), _) | :message => false
  }
}
