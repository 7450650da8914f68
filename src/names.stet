// Which type a name means, in schemas that may include each other.
import graph
import ./schema { File, FileId, Name }

pub type Names {
  includes: graph.Graph,
  layout_file: FileId,
  types: Map<Text, NamedType> = Map(),  // By full name, with its namespace.
}

// A built-in type has no file.
data NamedType { id: Size, file: FileId? }

pub fn Names.new(files: [File], layout_file: FileId) -> Names {
  Names { includes: include_graph(files), layout_file }
}

// The first nodes are the files, and the rest are their names. A file leads to the names that it
// includes, and a name to each file that has it.
fn include_graph(files: [File]) -> graph.Graph {
  var by_name = Map<Text, List<Int>>()
  for id, file in files { by_name.get_or_insert(file.name, []).push(id) }
  included =
    files.map(file => file.included.filter_map(name => files.size + try by_name.position(name)))
  graph.Graph.of_lists(included + by_name.values())
}

pub fn Names.add_built_in(edit self, name: Str, id: Size) {
  @types[name] = NamedType { id, file: none }
}

pub fn Names.declare(edit self, name: Name, id: Size) {
  full = full_name(name)
  if @types.has(full) { fail name.mistake("{full} is already a type") }
  @types[full] = NamedType { id, file: name.file }
}

pub fn full_name(declared: Name) -> Text { qualified(declared.namespace, declared.text) }

fn qualified(namespace: Str, name: Str) -> Text {
  if namespace.is_empty() { name } else { "{namespace}.{name}" }
}

pub fn Names.find_exactly(self, full: Str) -> Size? { @types.get(full)?.id }

// An included schema was written without the rest of the layout. So it looks first among the
// built-in types, its own and those that it includes.
pub fn Names.find(self, name: Name) -> Size {
  fitting = @fitting_types(name)
  nearest = fitting.first() else fail name.mistake("no type is named {name.text}")
  if fitting.size == 1 or name.file == @layout_file { return nearest.id }

  // allow(slow-guard): there's only one start to test.
  is_included = @includes.reached([name.file])
  fitting.first_where(found => found.file is not some(file) or is_included[file])?.id
    else nearest.id
}

// Looks in the name's namespace, and then in each one around that.
fn Names.fitting_types(self, name: Name) -> List<NamedType> {
  var fitting = List<NamedType>(), namespace = name.namespace[..]
  loop {
    if @types.get(qualified(namespace, name.text)) is some(found) { fitting.push(found) }
    if namespace.is_empty() { return fitting }
    namespace = namespace[..namespace.find_last('.') else 0]
  }
}
