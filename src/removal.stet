// Estimates what dropping some fields from the layout would save.
import ./billing { Bill, Cost }
import ./layout { Layout }
import ./message { Message }

pub type Removal {
  pub readonly name: Text,
  pub readonly freed: Cost = Cost {},
  is_dropped: List<Bool>,  // For each of the layout's fields.
}

pub data UnknownField { name: Text }

UnknownField is Shown {
  fn text(self) -> Text {
    "the layout has no field named {@name} (name one as TABLE.FIELD)"
  }
}

// Returns a removal for each field alone, and then one for all of them. That can free more than the
// others do between them, as the fields may share parts, or less, as one may hold another.
pub fn plan(layout: Layout, names: [Text]) -> List<Removal> {
  var removals = List<Removal>()
  for name in Set.of(names) {
    is_dropped = layout.fields.map(field => field.name == name)
    if not is_dropped.has(true) { fail UnknownField { name } }
    removals.push(Removal { name, is_dropped })
  }

  if removals.size > 1 {
    is_dropped = layout.fields.map(field => names.has(field.name))
    removals.push(Removal { name: "(all of these)", is_dropped })
  }

  removals
}

pub fn Removal.add(edit self, message: Message, bill: Bill) {
  is_removed = message.parts.map(part => part.role is :slot(field) and @is_dropped[field])
  is_reachable = message.routes.reachable(is_removed)
  for charge in bill.charges {
    if not is_reachable[charge.part] { @freed.add(charge.cost) }
  }
}
