// Everything that's learned from a stream of messages. Nothing but totals is kept between them.
import ./billing { Bill, stray_count, unused_count }
import ./layout { Layout }
import ./reader { Framing, Reading, read_message }
import ./removal { Removal }
import ./tree { Tree }

pub type Survey { pub readonly tree: Tree, pub readonly removals: List<Removal> }

// `dropped` has the names of the fields and pairs whose removal is to be estimated.
pub fn Survey.new(take layout: Layout, dropped: [Text], is_counting: Bool = false) -> Survey {
  removals = removal.plan(layout, dropped)
  Survey { tree: Tree(layout, is_counting), removals }
}

// A damaged message adds nothing.
pub fn Survey.add(edit self, bytes: [u8], framing: Framing) {
  claim @tree.input_size == old @tree.input_size + if succeeds { bytes.size } else { 0 }

  // No byte of a part is listed as unreachable, and any other byte is, unless it's a zero.
  claim if read_message(old @tree.layout, bytes, framing) returns found {
    fails
      or stray_count(found.message.parts, bytes, bytes.size)
        <= @tree.unreachable - old @tree.unreachable
        <= unused_count(found.message.parts, bytes.size)
  }

  // A message that can be read is never refused.
  claim if read_message(old @tree.layout, bytes, framing) returns _ { succeeds }

  Reading { message, order } = read_message(@tree.layout, bytes, framing)
  bill = Bill(message, order, bytes)
  @tree.add(message, bill, bytes.size)
  for edit each_removal in @removals { each_removal.add(message, bill) }
}
