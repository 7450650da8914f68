// Finds two fields of one table that overlap and start at different bytes. No writer makes those,
// but it's how a message looks once the layout has widened one of its fields.
import ./layout { Layout, Slot }
import ./message { Damage, Part }
import ./tables { Table }

// This sorts each table's slots, which is too slow to do for every message.
pub fn check(layout: Layout, parts: [Part], bytes: [u8]) {
  for id in 1..parts.size {
    // A table's slots come right after it, and are only read once its vtable has been checked.
    if parts[id].role is :slot(_, _)
        and parts[id - 1].role is :value(type_id)
        and layout.types[type_id].kind is :table(slots) {
      table = Table(parts[id - 1].start, slots, bytes)
      (first, second) = find_clash(spans_of(table)) else continue
      fail Damage {
        at: second.start,
        problem: "{name_of(layout, first.slot)} and {name_of(layout, second.slot)} overlap",
      }
    }
  }
}

data Span { slot: Slot, start: Int, end: Int }

// This goes by the vtable, since a table that's damaged may not have all its parts.
fn spans_of(table: Table) -> List<Span> {
  var spans = List<Span>()
  for index, slot in table.slots {
    start = table.slot_start(index) else continue
    spans.push(Span { slot, start, end: start + slot.shape().size })
  }

  spans
}

fn find_clash(spans: [Span]) -> (Span, Span)? {
  claim if result is some((first, second)) {
    spans.has(first) and spans.has(second) and starts_inside(second, first)
  } else {
    every first in spans {
      every second in spans { not starts_inside(second, first) }
    }
  }

  // The longest of those that start together comes right before the next to start.
  sorted = spans.sorted_by(span => (span.start, span.end))
  for at in 1..sorted.size {
    invariant every j in 0..at {
      every i in 0..j { not starts_inside(sorted[j], sorted[i]) }
    }

    (first, second) = (sorted[at - 1], sorted[at])
    if first.start < second.start < first.end { return (first, second) }
  }

  none
}

spec fn starts_inside(span: Span, other: Span) -> Bool { other.start < span.start < other.end }

fn name_of(layout: Layout, slot: Slot) -> Text {
  name = layout.fields[slot.field].name
  match slot.content {
    :tag => "{name}'s tag"
    :member(_) => "{name}'s offset"
    :inline(_) | :offset(_) | :nested(_, _) | :union_vector => name
  }
}
