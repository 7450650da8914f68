// Estimates what dropping some fields from the layout would save.
import ./billing { Bill, Charge, Cost, bytes_in }
import ./layout { Layout }
import ./message { Message }
import ./routes { Link }

pub type Removal {
  pub readonly name: Text,
  pub readonly freed: Cost = Cost {},
  is_dropped: List<Bool>,  // For each of the layout's fields.
}

pub data UnknownField { name: Text }

UnknownField is Shown {
  fn text(self) -> Text {
    "the layout has no field named {@name} (name one as TABLE.FIELD)"
  }
}

// Returns a removal for each field alone, and then one for all of them. That can free more than the
// others do between them, as the fields may share parts, or less, as one may hold another.
pub fn plan(layout: Layout, names: [Text]) -> List<Removal> {
  var removals = List<Removal>()
  for name in Set.of(names) {
    is_dropped = layout.fields.map(field => field.name == name)
    if not is_dropped.has(true) { fail UnknownField { name } }
    removals.push(Removal { name, is_dropped })
  }

  if removals.size > 1 {
    is_dropped = layout.fields.map(field => names.has(field.name))
    removals.push(Removal { name: "(all of these)", is_dropped })
  }

  removals
}

pub fn Removal.add(edit self, message: Message, bill: Bill) {
  // What's freed is the charges of just those parts that are no longer reachable.
  claim bytes_in(@freed)
    == bytes_in(old @freed) + bytes_outside(remaining_parts(message, @is_dropped), bill.charges)

  is_reachable = remaining_parts(message, @is_dropped)
  for charge in bill.charges {
    if not is_reachable[charge.part] { @freed.add(charge.cost) }
  }
}

spec fn bytes_outside(is_reachable: [Bool], charges: [Charge]) -> Int {
  charges.sum(charge => if is_reachable.get(charge.part) == true {
    0
  } else {
    bytes_in(charge.cost)
  })
}

fn remaining_parts(message: Message, is_dropped: [Bool]) -> List<Bool> {
  claim result.size == message.routes.part_count()

  // A part is never freed while a route to it avoids the dropped fields.
  claim every route: [Link] {
    if is_open(route, message, is_dropped) { result[route[route.size - 1].to] }
  }

  // A part only remains if it isn't dropped, and an earlier part that remains leads to it.
  claim every part in 1..result.size {
    if result[part] {
      not is_dropped_slot(message, part, is_dropped)
        and any link in message.routes.links { link.to == part and result[link.from] }
    }
  }

  is_removed = message.parts.map(part => part.role is :slot(field) and is_dropped[field])
  message.routes.reachable(is_removed)
}

spec fn is_dropped_slot(message: Message, part: Int, is_dropped: [Bool]) -> Bool {
  message.parts.get(part)?.role is some(:slot(field)) and is_dropped.get(field) == true
}

// Whether these links lead on from the header, one after another, without passing a dropped field.
spec fn is_open(route: [Link], message: Message, is_dropped: [Bool]) -> Bool {
  route.size > 0
    and route[0].from == 0
    and (every at in 1..route.size { route[at].from == route[at - 1].to })
    and every link in route {
      message.routes.links.has(link) and not is_dropped_slot(message, link.to, is_dropped)
    }
}
