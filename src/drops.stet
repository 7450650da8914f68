// Which fields a removal drops, and from which tables.
import ./layout { FieldId, Layout }

// With a holder, the field is only dropped from the tables that the holder holds.
pub data Drop { holder: FieldId?, field: FieldId }

pub type BadName =
  | too_many_fields(name: Text)
  | unknown_field(name: Text)
  | not_held(holder: Text, field: Text)

BadName is Shown {
  fn text(self) -> Text {
    match self {
      :too_many_fields(name) =>
        "{name} has more than two fields (name a pair as TABLE.FIELD/TABLE.FIELD)"
      :unknown_field(name) => "the layout has no field named {name} (name one as TABLE.FIELD)"
      :not_held(holder, field) => "{holder} doesn't hold the table that has {field}"
    }
  }
}

// Reads a name such as "Hit.snippet", or a pair such as "Results.ads/Hit.snippet".
pub fn parse(layout: Layout, name: Str) -> List<Drop> {
  (first, some(second)) =
    name.cut('/') else return fields_named(layout, name).map(field => Drop { holder: none, field })
  if second.has('/') { fail BadName.too_many_fields(name) }

  (holders, fields) = (fields_named(layout, first), fields_named(layout, second))
  var pairs = List<Drop>()
  for holder in holders {
    for field in fields {
      if layout.can_hold(holder, layout.fields[field].table) { pairs.push(Drop { holder, field }) }
    }
  }

  if pairs.is_empty() { fail BadName.not_held(first, second) }
  pairs
}

// There's just one, unless the layout declares names with dots in them.
fn fields_named(layout: Layout, name: Str) -> List<FieldId> {
  var found = List<FieldId>()
  for id, field in layout.fields {
    if field.name == name { found.push(id) }
  }

  if found.is_empty() { fail BadName.unknown_field(name) }
  found
}

// A scope is the tables that lose the same fields. Each holder that a drop names has one, and scope
// 0 is for the root and for what other fields hold.
pub type Scopes {
  pub readonly of_holder: List<Size>,         // For each of the layout's fields.
  pub readonly is_dropped: List<List<Bool>>,  // For each scope, and then each field.
}
  claim @is_dropped.size > 0 and every scope in @of_holder { scope < @is_dropped.size }

// The root has no holder.
pub spec fn Scopes.scope_of(self, holder: FieldId?) -> Int {
  field = holder else return 0
  @of_holder.get(field) else 0
}

pub spec fn Scopes.drops(self, scope: Int, field: Int) -> Bool {
  @is_dropped.get(scope)?.get(field) == true
}

spec fn is_named(drops: [Drop], holder: FieldId?, field: Int) -> Bool {
  any drop in drops {
    drop.field == field and (drop.holder is none or drop.holder == holder)
  }
}

pub fn Scopes.new(drops: [Drop], field_count: Size) -> Scopes {
  require every drop in drops { (drop.holder else 0) < field_count }

  // A table loses just the fields that are dropped everywhere, or paired with its holder.
  claim every holder: FieldId? {
    every field: Int {
      result.drops(result.scope_of(holder), field) == is_named(drops, holder, field)
    }
  }

  var holders: List<FieldId?> = [none]
  for at, drop in drops {
    invariant holders.get(0) is some(none)
      and every done in drops[..at] { holders.has(done.holder) }

    holders.push_unique(drop.holder)
  }

  Scopes {
    of_holder: List.filled_by(field_count, field => holders.find(field) else 0),
    is_dropped: holders.map(holder => dropped_under(holder, drops, field_count)),
  }
}

fn dropped_under(holder: FieldId?, drops: [Drop], field_count: Size) -> List<Bool> {
  claim every field: Int {
    (result.get(field) == true) == is_named(drops, holder, field)
  }

  var is_dropped = List.filled(field_count, false)
  for drop in drops {
    if drop.holder is none or drop.holder == holder { is_dropped[drop.field] = true }
  }

  is_dropped
}
