import random
import ./helpers { layout_of }
import ./layout { Field, Layout, Shape }
import ./schema { Schema }

test "a name is found in the nearest namespace, and keeps its own only if it has to" {
  made = layout_of(
    `table X { a: int; } namespace A; table X { b: int; } namespace A.B; table R { x: [X]; } root_type R;`
  )
  expect made.fields.map(field => field.name) == ["X.a", "A.X.b", "R.x"]
  expect made.types[made.fields[2].type_id].name == "[A.X]"
}

// A schema that declares a table X in some namespaces, and then names one of all the Xs.
data Given {
  folder: Text,
  name: Text,
  included: List<(Text, Text)>,  // Each is a folder and a name.
  declared: List<Text> = [],     // By full name.
  namespace: Text,
  written: Text,
}

// The last is LAYOUT. They may have the same names, and include each other or what isn't given.
fn random_schemas(seed: u64) -> List<Given> {
  var rng = random.new(seed)
  folders: List<Text> = ["", "./", "s/", "../s/a.fbs/"]
  names: List<Text> = ["a.fbs", "b.fbs", "c.fbs", "aa.fbs", "A.fbs"]
  namespaces: List<Text> = ["", "A", "A.B", "A.B.C", "B"]
  var schemas = List.filled_by(2 + rng.below(5), _ => Given {
    folder: folders[rng.below(folders.size)],
    name: names[rng.below(names.size)],
    included: List.filled_by(rng.below(3), _ => {
      (folders[rng.below(folders.size)], names[rng.below(names.size)])
    }),
    namespace: namespaces[rng.below(namespaces.size)],
    written: if rng.below(3) == 0 { "B.X" } else { "X" },
  })

  for full_name in ["X", "B.X"] + rng.sample(["A.X", "A.B.X", "A.B.C.X"], 2) {
    at = rng.below(schemas.size)
    schemas[at].declared.push(full_name)
  }

  schemas
}

fn Given.text(self, number: Int) -> Text {
  var text = `native_include "a.fbs";`
  for (folder, name) in @included { text.add("include '{folder}{name}';") }
  for full_name in @declared {
    text.add("namespace {full_name.trim_suffix("X").trim_suffix(".")}; table X \{}")
  }

  text + """
    namespace {@namespace};
    union U{number} \{ {@written} }
    table T{number} \{
      one: {@written}; many: [{@written}]; member: U{number};
      nested: [ubyte] (nested_flatbuffer: "{@written}");
    }
    root_type {@written}; file_identifier "ID_{number}";
    """
}

// Returns the full name of the X that a schema means.
fn meaning_in(schemas: [Given], number: Int) -> Text {
  var own = Set.of([number])
  for _ in schemas {
    for at, other in schemas {
      if own.any(by => schemas[by].included.any(line => line.1 == other.name)) { own.add(at) }
    }
  }

  all_types = schemas.flat_map(given => given.declared)
  is_layout = number == schemas.size - 1
  first_types = if is_layout { all_types } else { own.keys().flat_map(at => schemas[at].declared) }

  levels = schemas[number].namespace.split('.').filter(level => not level.is_empty())
  nearest_first = List
    .filled_by(
      levels.size + 1,
      depth => (levels[..depth] + [schemas[number].written[..]]).join("."),
    )
    .reversed()
  nearest_first.first_where(name => first_types.has(name))
    else nearest_first.first_where(name => all_types.has(name))
    else panic("X and B.X are always declared")
}

test "an included schema's names are looked up first in it and in what it includes" (seed: u32) {
  schemas = random_schemas(seed)
  var source = Schema {}
  for at, given in schemas { source.add_file(given.folder + given.name, given.text(at)) }
  made = Layout(source, layout_file: schemas.size - 1)

  meanings = List.filled_by(schemas.size, at => meaning_in(schemas, at))
  for field, Field { name, .. } in made.fields {
    meant = made.types.find_where(found => found.name == meanings[name[1] - '0'])
    expect meant is some(id) and made.can_hold(field, id)
  }

  expect made.types[made.root].name == meanings.last()
  for root, identifier in made.nested_identifiers {
    if root != made.root {
      expect meanings.find(made.types[root].name) == Int(identifier[3] - '0')
    }
  }
}

test "no other type changes the size of an included schema's structs, enums and scalars" {
  included = """
    enum Small: short \{ X } struct Inner \{ x: byte; }
    namespace A;
    enum E: ubyte \{ X } struct S \{ a: Small; b: Inner; c: E; d: int; }
    """

  other = each("Small", "Inner", "ubyte", "int")
  made = layout_of("namespace A; enum {other}: long \{ X } table R \{} root_type R;", [included])
  expect made.types.first_where(found => found.name == "S")?.kind
    == :inline(Shape { size: 8, alignment: 4 })
}
