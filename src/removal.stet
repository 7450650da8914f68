// Estimates what dropping some fields from the layout would save.
part proofs/open_routes

import ./billing { Bill, Charge, Cost, UnreachableGap, bytes_in }
import ./drops { Drop, Scopes }
import ./layout { FieldId, Layout }
import ./message { Message }
import ./routes { Link, latest_part }

pub type Removal { pub readonly name: Text, pub readonly freed: Cost = Cost {}, scopes: Scopes }

// Returns a removal for each name alone, and then one for all of them. That can free more than the
// others do between them, as the fields may share parts, or less, as one may hold another.
pub fn plan(layout: Layout, names: [Text]) -> List<Removal> {
  var removals = List<Removal>(), all_drops = List<Drop>()
  for name in Set.of(names) {
    named = drops.parse(layout, name)
    removals.push(Removal { name, scopes: Scopes(named, layout.fields.size) })
    all_drops.extend(named)
  }

  if removals.size > 1 {
    removals.push(Removal { name: "(all of these)", scopes: Scopes(all_drops, layout.fields.size) })
  }

  removals
}

pub fn Removal.add(edit self, message: Message, bill: Bill) {
  // What's freed is the charges of just those parts that are no longer reachable, and the
  // unreachable gaps that go with them.
  claim bytes_in(@freed)
    == bytes_in(old @freed)
      + bytes_outside(remaining_parts(message, @scopes), bill.charges)
      + gap_bytes_outside(remaining_parts(message, @scopes), bill.unreachable)

  // A drop never frees more than the message has.
  claim every size: Int {
    if bill.adds_up_to(size) { 0 <= bytes_in(@freed) - bytes_in(old @freed) <= size }
  }

  is_reachable = remaining_parts(message, @scopes)
  for charge in bill.charges {
    if not is_reachable[charge.part] { @freed.add(charge.cost) }
  }

  for gap in bill.unreachable {
    if gap.freed_with is some(part) and not is_reachable[part] { @freed.payload += gap.size }
  }
}

spec fn bytes_outside(is_reachable: [Bool], charges: [Charge]) -> Int {
  charges.sum(charge => if is_reachable.get(charge.part) == true {
    0
  } else {
    bytes_in(charge.cost)
  })
}

spec fn gap_bytes_outside(is_reachable: [Bool], gaps: [UnreachableGap]) -> Int {
  gaps.sum(gap => if gap.freed_with is some(part) and is_reachable.get(part) != true {
    gap.size
  } else {
    0
  })
}

fn remaining_parts(message: Message, scopes: Scopes) -> List<Bool> {
  claim result.size == message.routes.part_count()

  // A part is never freed while a route to it is open, and every other part is.
  claim every part in 0..result.size { result[part] == has_open_route(message, scopes, part) }

  // Going by scope would give the same answer, but takes about twice as long.
  if scopes.is_dropped is [everywhere] {
    is_removed = message.parts.map(part => part.role is :slot(field, _) and everywhere[field])
    is_reachable = message.routes.reachable(is_removed)
    proof marks_open_routes(message, scopes, [is_reachable])
    return is_reachable
  }

  is_reached = reach_by_scope(message, scopes)
  proof marks_open_routes(message, scopes, is_reached)
  List.filled_by(message.routes.part_count(), part => is_reached.any(in_scope => in_scope[part]))
}

// Says, for each scope, which parts have an open route whose last field has that scope. So a shared
// table is in the scope of each field that still holds it, and keeps what any of them leaves it.
fn reach_by_scope(message: Message, scopes: Scopes) -> List<List<Bool>> {
  claim result.size == scopes.is_dropped.size
  claim is_justified(message, scopes, result)
  claim is_closed(message, scopes, result, message.routes.links.size)

  var is_reached =
    List.filled(scopes.is_dropped.size, List.filled(message.routes.part_count(), false))
  is_reached[0][0] = true
  for at, link in message.routes.links {
    invariant is_reached.size == scopes.is_dropped.size
    invariant is_justified(message, scopes, is_reached)
      and is_closed(message, scopes, is_reached, at)

    for scope, is_dropped in scopes.is_dropped {
      invariant is_reached.size == scopes.is_dropped.size
      invariant is_justified(message, scopes, is_reached)
        and is_closed(message, scopes, is_reached, at)
      invariant every done in 0..scope { is_followed(message, scopes, is_reached, done, link) }

      if not is_reached[scope][link.from] { continue }
      match message.parts[link.to].role {
        :slot(field, _) => if not is_dropped[field] {
          is_reached[scopes.of_holder[field]][link.to] = true
        }
        else => is_reached[scope][link.to] = true
      }
    }
  }

  is_reached
}

// A pair frees no part that would remain if its second field were dropped everywhere.
pub proof fn pair_frees_no_more(
  message: Message,
  pair: Drop,
  field_count: Size,
  paired: Scopes,
  plain: Scopes,
) {
  require paired == Scopes([pair], field_count)
  require plain == Scopes([Drop { ..pair, holder: none }], field_count)
  claim every part: Int {
    if has_open_route(message, plain, part) { has_open_route(message, paired, part) }
  }

  prove every route: [Link] {
    if is_open(route, message, plain) { is_open(route, message, paired) }
  } by {
    keeps_open_route(message, paired, plain, route)
  }
}

spec fn has_open_route(message: Message, scopes: Scopes, part: Int) -> Bool {
  any route: [Link] { is_open(route, message, scopes) and end_of(route) == part }
}

// Whether these links lead on from the header, one after another, without passing a field that's
// dropped from what the field before it holds.
spec fn is_open(route: [Link], message: Message, scopes: Scopes) -> Bool {
  claim if result { route.size <= end_of(route) }  // So one more link still fits in a list.

  link = route.last() else return true
  before = route[..route.size - 1]
  scope = scopes.scope_of(last_field(before, message))
  is_open(before, message, scopes)
    and message.routes.links.has(link)
    and link.from == end_of(before)
    and not (field_at(message, link.to) is some(field) and scopes.drops(scope, field))
}

spec fn end_of(route: [Link]) -> Int { latest_part(route, route.size) }

spec fn last_field(route: [Link], message: Message) -> FieldId? {
  link = try route.last()
  field_at(message, link.to) else last_field(route[..route.size - 1], message)
}

spec fn field_at(message: Message, part: Int) -> FieldId? {
  if message.parts.get(part)?.role is some(:slot(field, _)) { field } else { none }
}
