// What a schema means for a message's bytes: the size of each value, and what each slot of a table
// holds.
import graph
import ./names { Names, full_name }
import ./schema { Declaration, FileId, Name, Schema }

// FlatBuffers' signed 32-bit offsets allow no more than this in a message.
pub const max_message_size = (1 << 31) - 1

pub type TypeId = Size   // An index into Layout.types.
pub type FieldId = Size  // An index into Layout.fields.

pub data Layout {
  types: List<Type>,
  fields: List<Field>,
  root: TypeId,
  identifier: List<u8>?,
  nested_identifiers: Map<TypeId, List<u8>>,  // By the root of a nested message.
  widest_alignment: Int,
  // For each type, a number that it shares with just the types that it both holds and is held by.
  recursion_groups: List<Int>,
}

pub data Type { name: Text, kind: Kind }

pub type Kind =
  | inline(Shape)  // A scalar, an enum or a struct.
  | string
  | vector(element: TypeId, alignment: Int)
  | nested(root: TypeId)      // A vector of bytes that holds a message.
  | table(slots: List<Slot>)  // In the order of a vtable's entries.
  | union(members: Map<u8, TypeId>)

// The room that a run of bytes takes. Its size includes its overhead, which is the format's own
// bookkeeping, and its padding. The rest is payload.
pub data Shape { size: Int, alignment: Int, overhead: Int = 0, padding: Int = 0 }
  where 0 <= padding <= size and 0 <= overhead <= size - padding

// A field of a table. Its name is like "Hit.title".
pub data Field { name: Text, table: TypeId, type_id: TypeId }

// A union's field has two slots: its tag, and then the offset to its member. A vector of unions has
// two as well, which no message may use.
pub data Slot { field: FieldId, content: Content }

pub type Content =
  | inline(Shape)
  | offset(TypeId)
  | nested(TypeId, if_empty: TypeId)  // An empty vector holds no message, so it's a plain one.
  | tag
  | member(union: TypeId)
  | union_vector

// An offset, which may be a table's to its vtable.
pub const offset_shape = Shape { size: 4, alignment: 4, overhead: 4 }

const tag_shape = Shape { size: 1, alignment: 1, overhead: 1 }

pub fn Slot.shape(self) -> Shape {
  match @content {
    :inline(value) => value
    :offset(_) | :nested(_, _) | :member(_) => offset_shape
    :tag | :union_vector => tag_shape  // A vector of unions is refused, and never read.
  }
}

pub data NoRoot {}

NoRoot is Shown {
  fn text(self) -> Text { "the layout has no root_type" }
}

// `layout_file` is the one that the command line calls LAYOUT, and the others are its includes.
pub fn Layout.new(source: Schema, layout_file: FileId) -> Layout {
  var builder = Builder { names: Names(source.files, layout_file) }
  builder.define_built_ins()
  builder.define_all(source.declarations)

  own = source.files[layout_file]
  root_name = own.root else fail NoRoot {}
  root = builder.names.find(root_name)
  if builder.types[root].kind is not :table(_) {
    fail root_name.mistake("the root, {root_name.text}, isn't a table")
  }

  var nested_identifiers = Map<TypeId, List<u8>>()
  if own.identifier is some(identifier) { nested_identifiers[root] = identifier }
  for file in source.files {
    (some(name), some(identifier)) = (file.root, file.identifier) else continue

    // An included root_type that names nothing can't be any message's root.
    file_root = builder.names.find(name) catch _ { continue }
    _ = nested_identifiers.get_or_insert(file_root, identifier)
  }

  recursion_groups = find_recursion_groups(builder.types, builder.fields)
  Layout {
    types: builder.types,
    fields: builder.fields,
    root,
    identifier: own.identifier,
    nested_identifiers,
    widest_alignment: builder.widest_alignment,
    recursion_groups,
  }
}

pub fn Layout.member(self, union: TypeId, tag: u8) -> TypeId? {
  :union(members) = @types[union].kind else panic("only a union has members")
  members.get(tag)
}

// Whether a field can hold a table with no other field between them.
pub fn Layout.can_hold(self, field: FieldId, table: TypeId) -> Bool {
  field_type = @fields[field].type_id
  held = if @types[field_type].kind is :vector(inner, _) | :nested(inner) {
    inner
  } else {
    field_type
  }

  held == table or (@types[held].kind is :union(members) and members.values().has(table))
}

// Each has the name that rows use, any other spelling, and a size.
const scalars: List<(Text, Text?, Int)> = [
  ("bool", none, 1),
  ("byte", "int8", 1),
  ("ubyte", "uint8", 1),
  ("short", "int16", 2),
  ("ushort", "uint16", 2),
  ("int", "int32", 4),
  ("uint", "uint32", 4),
  ("float", "float32", 4),
  ("long", "int64", 8),
  ("ulong", "uint64", 8),
  ("double", "float64", 8),
]

fn find_recursion_groups(types: [Type], fields: [Field]) -> List<Int> {
  holds = graph.Graph.of(types, (edit edges, each_type) => match each_type.kind {
    :inline(_) | :string => {}
    :vector(held, _) | :nested(held) => edges.add(held)
    :table(slots) => for slot in slots { edges.add(fields[slot.field].type_id) }
    :union(members) => for _, member in members { edges.add(member) }
  })

  holds.strongly_connected_components().labels.map(label => Int(label))
}

// Works out each type's size, or its slots.
type Builder {
  names: Names,
  types: List<Type> = [],
  fields: List<Field> = [],
  vector_ids: Map<(TypeId, Int), TypeId> = Map(),  // By element and alignment.
  nested_ids: Map<TypeId, TypeId> = Map(),         // By root.
  widest_alignment: Int = 8,
}

fn Builder.add_type(edit self, name: Str, take kind: Kind) -> TypeId {
  @types.push(Type { name, kind })
  @types.size - 1
}

fn Builder.define_built_ins(edit self) {
  for (name, alias, size) in scalars {
    id = @add_type(name, :inline(Shape { size, alignment: size }))
    @names.add_built_in(name, id)
    if alias is some(spelling) { @names.add_built_in(spelling, id) }
  }

  string = @add_type("string", :string)
  @names.add_built_in("string", string)
}

fn Builder.define_all(edit self, declarations: [Declaration]) {
  var uses = Map<Text, Int>()
  for declaration in declarations { uses.increment(declaration.name.text) }

  // Every type gets its id first, as an empty table, so that any other can refer to it.
  first = @types.size
  for Declaration { name, .. } in declarations {
    shown_name = if uses.get(name.text) == 1 { name.text } else { full_name(name) }
    id = @add_type(shown_name, :table([]))
    @names.declare(name, id)
  }

  // Each pass needs the kinds that the ones before it have filled in.
  for at, declaration in declarations {
    if declaration.body is :enum(base) { @types[first + at].kind = :inline(@inline_type(base)) }
  }

  for at, declaration in declarations {
    if declaration.body is :struct(fields, force_align) {
      @types[first + at].kind = :inline(@struct_type(declaration.name, fields, force_align))
    }
  }

  for at, declaration in declarations {
    if declaration.body is :union(members) { @types[first + at].kind = :union(@tags(members)) }
  }

  for at, declaration in declarations {
    match declaration.body {
      :table(fields) => @types[first + at].kind = :table(@slots(first + at, fields))
      :union(members) => for member in members {
        if @types[@names.find(member.type_name)].kind is :union(_) {
          fail member.type_name.mistake("a union can't hold a union")
        }
      }
      :enum(_) | :struct(_, _) => {}
    }
  }
}

fn Builder.inline_type(self, name: Name) -> Shape {
  :inline(found) = @types[@names.find(name)].kind
    else fail name.mistake("{name.text} isn't a scalar, an enum or an earlier struct")
  found
}

// Returns the alignment of a struct or a vector, given the one that it has by nature.
fn Builder.alignment(edit self, name: Name, natural: Int, force_align: Int?) -> Int {
  forced = force_align else return natural
  if not forced.is_power_of_two() or forced > max_message_size {
    fail name.mistake("force_align has to be a power of two that fits in a message")
  }

  @widest_alignment = max(@widest_alignment, forced)
  max(natural, forced)
}

fn Builder.struct_type(edit self, name: Name, fields: [schema.Field], force_align: Int?) -> Shape {
  if fields.is_empty() { fail name.mistake("a struct needs a field") }
  var size = 0, payload = 0, alignment = @alignment(name, 1, force_align)
  for field in fields {
    if field.attributes.nested_root is some(root) { fail cannot_nest(field, root) }
    item = @inline_type(field.type_name)
    count = match field.repeat {
      :once => 1
      :array(length) if length > 0 => length
      :array(_) | :vector => fail field.name.mistake("a struct's array needs a length of 1 or more")
    }

    size = size.round_up(item.alignment)
    if count > (max_message_size - size) / item.size {
      fail name.mistake("{name.text} is too large for a message")
    }

    size += count * item.size
    payload += count * (item.size - item.padding)
    alignment = max(alignment, item.alignment)
  }

  size = size.round_up(alignment)
  Shape { size, alignment, padding: size - payload }
}

fn Builder.tags(self, members: [schema.Member]) -> Map<u8, TypeId> {
  var by_tag = Map<u8, TypeId>(), previous = 0
  for member in members {
    tag = member.tag else (previous + 1)
    if not 1 <= tag <= 255 or by_tag.has(u8(tag)) {
      fail member.type_name.mistake("each member of a union needs its own tag, from 1 to 255")
    }

    by_tag[u8(tag)] = @names.find(member.type_name)
    previous = tag
  }

  by_tag
}

fn Builder.slots(edit self, table_id: TypeId, fields: [schema.Field]) -> List<Slot> {
  var slots = List<Slot>(), names = Set<Text>()
  has_ids = fields.any(field => field.attributes.id is not none)
  for field in fields.sorted_by(each_field => each_field.attributes.id else 0) {
    name = "{@types[table_id].name}.{field.name.text}"
    if names.has(name) { fail field.name.mistake("{name} is already a field") }
    names.add(name)

    written_type = @field_type(field)
    type_id = @nested_type(field) else written_type
    id = @fields.size
    @fields.push(Field { name, table: table_id, type_id })
    match @types[type_id].kind {
      :nested(_) => slots.push(Slot { field: id, content: :nested(type_id, written_type) })
      :inline(value) => slots.push(Slot { field: id, content: :inline(value) })
      :vector(element, _) if @types[element].kind is :union(_) =>
        slots.grow_by(2, Slot { field: id, content: :union_vector })
      :string | :vector(_, _) | :table(_) =>
        slots.push(Slot { field: id, content: :offset(type_id) })
      :union(_) => {
        slots.push(Slot { field: id, content: :tag })
        slots.push(Slot { field: id, content: :member(type_id) })
      }
    }

    if has_ids and field.attributes.id != slots.size - 1 {
      fail field.name.mistake(
        "ids count up from 0, and a union takes two, so expected id {slots.size - 1}"
      )
    }
  }

  slots
}

fn Builder.field_type(edit self, field: schema.Field) -> TypeId {
  element = @names.find(field.type_name)
  match field.repeat {
    :once => return element
    :array(_) => fail field.name.mistake("only a struct can hold an array")
    :vector => {}
  }

  natural = match @types[element].kind {
    :inline(value) => max(value.alignment, 4)
    :string | :vector(_, _) | :nested(_) | :table(_) | :union(_) => 4
  }

  alignment = @alignment(field.name, natural, field.attributes.force_align)
  if @vector_ids.get((element, alignment)) is some(id) { return id }
  id = @add_type("[{@types[element].name}]", :vector(element, alignment))
  @vector_ids[(element, alignment)] = id
  id
}

// Returns the type of the message that a field holds, if it holds one.
fn Builder.nested_type(edit self, field: schema.Field) -> TypeId? {
  name = try field.attributes.nested_root
  element = @names.find(field.type_name)
  if field.repeat is not :vector or element != @names.find_exactly("ubyte") {
    fail cannot_nest(field, name)
  }

  root = @names.find(name)
  if @types[root].kind is not :table(_) {
    fail name.mistake("the root of a nested message, {name.text}, isn't a table")
  }

  if @nested_ids.get(root) is some(id) { return id }
  id = @add_type("nested {@types[root].name}", :nested(root))
  @nested_ids[root] = id
  id
}

fn cannot_nest(field: schema.Field, root: Name) -> schema.Mistake {
  root.mistake("{field.name.text} can't hold a nested {root.text}, as it isn't [ubyte] or [uint8]")
}
