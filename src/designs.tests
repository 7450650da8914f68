// Layouts for the tests, as plain data. Their types are named as in a schema, but a vector that
// holds a message is like "nested Item".
import random

pub data Field { name: Text, type_name: Text }
pub data Table { name: Text, fields: List<Field> }

// The first table is the root. Each design also has the struct Point, and the union Extra.
pub data Design { tables: List<Table>, members: List<Text> }

// Has every kind of field, and several ways to reach each kind of part.
pub fn shop_design() -> Design {
  tables: List<Table> = [
    table_of("Shop", "first:Item items:[Item] name:string extra:Extra count:long"),
    table_of("Item", "flag:bool name:string tags:[string] points:[Point] maker:Maker at:Point"),
    table_of("Maker", "name:string year:short"),
  ]

  Design { tables, members: ["Item", "Maker", "string"] }
}

fn table_of(name: Str, fields: Str) -> Table {
  Table {
    name,
    fields: fields.words().map(field => {
      (field_name, some(type_name)) = field.cut(':') else panic("a field needs a type")
      Field { name: field_name, type_name }
    }),
  }
}

// Any table may hold any other, or itself: directly, in a vector, in the union or as a nested
// message.
pub fn random_design(seed: u64) -> Design {
  var rng = random.new(seed)
  names: List<Text> = List.filled_by(1 + rng.below(4), at => "T{at}")
  leaves: List<Text> = [
    "bool", "short", "long", "Point", "string", "[ubyte]", "[Point]", "[string]",
  ]
  holding = names + names.map(name => "[{name}]") + names.map(name => "nested {name}") + ["Extra"]
  tables = names.map(name => Table {
    name,
    fields: List.filled_by(2 + rng.below(3), at => {
      types = if rng.below(2) == 0 { leaves } else { holding }
      Field { name: "f{at}", type_name: types[rng.below(types.size)] }
    }),
  })

  Design { tables, members: rng.sample(names + ["string", "Point"], 2) }
}

pub fn Design.schema(self) -> Text {
  var text = `struct Point { x: byte; y: double; } file_identifier "TEST";`
  text.add("union Extra \{ {@members.join(", ")} } root_type {@tables[0].name};")
  for Table { name, fields } in @tables {
    text.add("table {name} \{ {fields.map(field => field.declaration()).join(" ")} }")
  }

  text
}

fn Field.declaration(self) -> Text {
  root = root_of(@type_name) else return "{@name}: {@type_name};"
  "{@name}: [ubyte] (nested_flatbuffer: \"{root}\");"
}

pub fn Design.field_names(self) -> List<Text> {
  @tables.flat_map(owner => owner.fields.map(field => "{owner.name}.{field.name}"))
}

// Any number chooses some field.
pub fn Design.chosen_fields(self, choices: [u8]) -> List<Text> {
  names = @field_names()
  choices.map(at => names[Int(at) % names.size])
}

// Returns the fields that can hold a table.
pub fn Design.holders_of(self, table_name: Str) -> List<Text> {
  var holding: List<Text> = [table_name, "[{table_name}]", "nested {table_name}"]
  if @members.has(table_name) { holding.push("Extra") }
  @tables.flat_map(owner => {
    owner.fields
      .filter(field => holding.has(field.type_name))
      .map(field => "{owner.name}.{field.name}")
  })
}

pub fn Design.pair_names(self) -> List<Text> {
  @field_names().flat_map(name => @holders_of(name.cut('.').0).map(holder => "{holder}/{name}"))
}

// Returns some pairs and a few fields, in any order, and maybe with repeats.
pub fn Design.random_drops(self, seed: u64) -> List<Text> {
  var rng = random.new(seed), dropped = List<Text>()
  for _ in 0..1 + rng.below(8) {
    names = if rng.below(4) == 0 { @field_names() } else { @pair_names() }
    if rng.choice(names) is some(name) { dropped.push(name) }
  }

  dropped
}

pub fn Design.table_named(self, name: Str) -> Table? {
  @tables.first_where(found => found.name == name)
}

pub fn element_of(type_name: Str) -> Str? { type_name.strip_prefix("[")?.strip_suffix("]") }
pub fn root_of(type_name: Str) -> Str? { type_name.strip_prefix("nested ") }

// Returns a type, and all that it may hold, however deep.
pub fn Design.held_by(self, type_name: Str) -> Set<Text> {
  var found = Set<Text>(), waiting: List<Text> = [type_name]
  while waiting.pop() is some(name) {
    if found.has(name) { continue }
    found.add(name)
    if name == "Extra" { waiting.extend(@members) }
    if element_of(name) is some(element) { waiting.push(element) }
    if root_of(name) is some(root) { waiting.push(root) }
    if @table_named(name) is some(found_table) {
      waiting.extend(found_table.fields.map(field => field.type_name))
    }
  }

  found
}
