// Everything that's learned from a stream of messages. Nothing but totals is kept between them.
import ./billing { Bill }
import ./layout { Layout }
import ./message { Framing, Message }
import ./tree { Tree }

pub type Survey { pub readonly layout: Layout, pub readonly tree: Tree = Tree() }

pub fn Survey.new(take layout: Layout) -> Survey { Survey { layout } }

// A damaged message adds nothing.
pub fn Survey.add(edit self, bytes: [u8], framing: Framing) {
  claim @tree.input_size == old @tree.input_size + if succeeds { bytes.size } else { 0 }

  var message = Message.read(@layout, bytes, framing)
  bill = Bill(edit message, bytes)
  @tree.add(@layout, message, bill, bytes.size)
}
