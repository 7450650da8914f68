// Estimates what dropping some fields from the layout would save.
import ./billing { Bill, Charge, Cost, bytes_in }
import ./drops { Drop, Scopes }
import ./layout { Layout }
import ./message { Message }
import ./routes { Link }

pub type Removal { pub readonly name: Text, pub readonly freed: Cost = Cost {}, scopes: Scopes }

// Returns a removal for each name alone, and then one for all of them. That can free more than the
// others do between them, as the fields may share parts, or less, as one may hold another.
pub fn plan(layout: Layout, names: [Text]) -> List<Removal> {
  var removals = List<Removal>(), all_drops = List<Drop>()
  for name in Set.of(names) {
    named = drops.parse(layout, name)
    removals.push(Removal { name, scopes: Scopes(named, layout.fields.size) })
    all_drops.extend(named)
  }

  if removals.size > 1 {
    removals.push(Removal { name: "(all of these)", scopes: Scopes(all_drops, layout.fields.size) })
  }

  removals
}

pub fn Removal.add(edit self, message: Message, bill: Bill) {
  // What's freed is the charges of just those parts that are no longer reachable.
  claim bytes_in(@freed)
    == bytes_in(old @freed) + bytes_outside(remaining_parts(message, @scopes), bill.charges)

  is_reachable = remaining_parts(message, @scopes)
  for charge in bill.charges {
    if not is_reachable[charge.part] { @freed.add(charge.cost) }
  }
}

spec fn bytes_outside(is_reachable: [Bool], charges: [Charge]) -> Int {
  charges.sum(charge => if is_reachable.get(charge.part) == true {
    0
  } else {
    bytes_in(charge.cost)
  })
}

fn remaining_parts(message: Message, scopes: Scopes) -> List<Bool> {
  // Going by scope would give the same answer, but takes about twice as long.
  if scopes.is_dropped is [everywhere] { return reach_without_pairs(message, everywhere) }

  is_reached = reach_by_scope(message, scopes)
  List.filled_by(message.routes.part_count(), part => is_reached.any(in_scope => in_scope[part]))
}

// Says, for each scope, which parts have an open route whose last field has that scope. So a shared
// table is in the scope of each field that still holds it, and keeps what any of them leaves it.
fn reach_by_scope(message: Message, scopes: Scopes) -> List<List<Bool>> {
  var is_reached =
    List.filled(scopes.is_dropped.size, List.filled(message.routes.part_count(), false))
  is_reached[0][0] = true
  for link in message.routes.links {
    for scope, is_dropped in scopes.is_dropped {
      if not is_reached[scope][link.from] { continue }
      match message.parts[link.to].role {
        :slot(field) => if not is_dropped[field] {
          is_reached[scopes.of_holder[field]][link.to] = true
        }
        else => is_reached[scope][link.to] = true
      }
    }
  }

  is_reached
}

fn reach_without_pairs(message: Message, is_dropped: [Bool]) -> List<Bool> {
  claim result.size == message.routes.part_count()

  // A part is never freed while a route to it avoids the dropped fields.
  claim every route: [Link] {
    if is_open(route, message, is_dropped) { result[route[route.size - 1].to] }
  }

  // A part only remains if it isn't dropped, and an earlier part that remains leads to it.
  claim every part in 1..result.size {
    if result[part] {
      not is_dropped_slot(message, part, is_dropped)
        and any link in message.routes.links { link.to == part and result[link.from] }
    }
  }

  is_removed = message.parts.map(part => part.role is :slot(field) and is_dropped[field])
  message.routes.reachable(is_removed)
}

spec fn is_dropped_slot(message: Message, part: Int, is_dropped: [Bool]) -> Bool {
  message.parts.get(part)?.role is some(:slot(field)) and is_dropped.get(field) == true
}

// Whether these links lead on from the header, one after another, without passing a dropped field.
spec fn is_open(route: [Link], message: Message, is_dropped: [Bool]) -> Bool {
  route.size > 0
    and route[0].from == 0
    and (every at in 1..route.size { route[at].from == route[at - 1].to })
    and every link in route {
      message.routes.links.has(link) and not is_dropped_slot(message, link.to, is_dropped)
    }
}
