// Which directory slots hold letters, and how to find one by its name. The entries themselves stay
// on the disk. It's only told of a change once that has been written, so it's never ahead of the
// disk.
import ./directory
import ./disk { Disk }
import ./layout { Cluster, Layout, Slot }
import ./names { Key, Names }

// `is_filed` stops after the highest slot that has been used. `vacant` is a stack of the other
// slots below that.
pub type Catalog {
  pub readonly names: Names,
  pub readonly letter_count: Size = 0,
  is_filed: List<Bool> = [],
  vacant: List<Slot> = [],
}

// Checks every entry, and lists the slots that are unreadable or repeat a name. Those count as
// vacant, though they've yet to be cleared on the disk.
pub fn scan(disk: Disk, layout: Layout, edit lost_slots: List<Slot>) -> Catalog {
  var catalog = Catalog { names: Names.new(0) }
  for number in 0..layout.slot_count() {
    slot = u32(number)
    match directory.check(disk, layout, slot) {
      :letter(entry) => {
        key = Key.of(entry.name)
        if catalog.names.find(disk, layout, key) is none {
          catalog.file(disk, layout, key, slot, entry.first)
        } else {
          lost_slots.push(slot)
        }
      }
      :unreadable => lost_slots.push(slot)
      :vacant => {}
    }
  }

  catalog
}

// Slots are taken from the end of the stack, and after a mount the lowest goes first.
pub fn Catalog.restack(edit self) {
  @vacant.clear()
  for slot, is_filed in reverse @is_filed {
    if not is_filed { @vacant.push(u32(slot)) }
  }
}

// The slots that hold letters, lowest first.
pub fn Catalog.slots(self) -> List<Slot> {
  var slots = List<Slot>()
  slots.reserve_exact(@letter_count)
  for slot, is_filed in @is_filed {
    if is_filed { slots.push(u32(slot)) }
  }

  slots
}

// The slot that the next new letter gets, or none if the directory is full.
pub fn Catalog.next_vacant(self, layout: Layout) -> Slot? {
  if @vacant.last() is some(slot) { return slot }
  if @is_filed.size < layout.slot_count() { u32(@is_filed.size) } else { none }
}

// Notes a new letter, whose entry has been written to the next vacant slot.
pub fn Catalog.add(edit self, disk: Disk, layout: Layout, key: Key, first: Cluster?) {
  slot = @vacant.pop() else u32(@is_filed.size)
  @file(disk, layout, key, slot, first)
}

// Notes that a letter's entry now leads to another chain.
pub fn Catalog.update(edit self, key: Key, slot: Slot, first: Cluster?) {
  @names.set_first(key, slot, first)
}

// Notes that a letter's entry has been cleared.
pub fn Catalog.remove(edit self, key: Key, slot: Slot) {
  @names.remove(key, slot)
  @is_filed[slot] = false
  @vacant.push(slot)
  @letter_count -= 1
}

fn Catalog.file(edit self, disk: Disk, layout: Layout, key: Key, slot: Slot, first: Cluster?) {
  if @letter_count == @names.room() { @grow(disk, layout) }
  @names.add(key, slot, first)
  @is_filed.grow_to(Int(slot) + 1, false)
  @is_filed[slot] = true
  @letter_count += 1
}

fn Catalog.grow(edit self, disk: Disk, layout: Layout) {
  @names = Names.new(@letter_count + 1)
  for slot in @slots() {
    entry = directory.load(disk, layout, slot)
    @names.add(Key.of(entry.name), slot, entry.first)
  }
}
