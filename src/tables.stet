// Where a table's slots are. Its vtable has its own size, the table's size, and then an entry for
// each slot. The table's size is ignored, as some writers share a vtable between tables whose sizes
// differ.
import ./layout { Slot }

// `slots` are those of its type that its vtable has entries for.
pub type Table { pub readonly start: Int, pub readonly slots: [Slot], entries: [u8] }
  where 2 * slots.size <= entries.size

pub fn vtable_of(table_start: Int, bytes: [u8]) -> Int {
  table_start - Int(i32.wrap(bytes.load_le32(table_start)))
}

// Its vtable has to have been checked.
pub fn Table.new(start: Int, slots: [Slot], bytes: [u8]) -> Table {
  vtable = vtable_of(start, bytes)
  entries = bytes[vtable + 4..vtable + bytes.load_le16(vtable)]
  Table { start, slots: slots.first_items(entries.size / 2), entries }
}

// Returns where a slot starts in the message, or none if it's absent.
pub inline fn Table.slot_start(self, index: Size) -> Int? {
  entry = @entries.load_le16(2 * index)
  if entry == 0 { none } else { @start + entry }
}

// Returns the widest alignment among the slots that are present.
pub fn Table.alignment(self) -> Int {
  var widest = 1
  for index, slot in @slots {
    if @slot_start(index) is not none { widest = max(widest, slot.shape().alignment) }
  }

  widest
}
