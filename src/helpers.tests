import ./layout { Layout }
import ./schema { Schema }

pub fn layout_of(text: Str) -> Layout {
  var source = Schema {}
  source.add_file("a.fbs", text)
  Layout(source)
}
