// Which directory slots hold letters, and how to find one by its name. The entries themselves stay
// on the disk. It's only told of a change once that has been written, so it's never ahead of the
// disk.
import ./directory
import ./disk { Disk }
import ./layout { Cluster, Layout, Slot }
import ./names { Key, Names }

// No directory has more than 2 to this power of slots.
const max_log = 22

// A letter is placed once its slot is in `order`. That's put off until a mount, so a save never
// sorts.
type State = vacant | unplaced | placed

// `states` stops after the highest slot that has been used, and `vacant` is a stack of the vacant
// slots below that. `order` has the placed slots by name, among others that have since been
// vacated.
pub type Catalog {
  pub readonly names: Names,
  letter_count: Size = 0,
  states: List<State> = [],
  vacant: List<Slot> = [],
  order: List<Slot> = [],
}

// Checks every entry, and lists the slots that are unreadable or repeat a name. Those count as
// vacant, though they've yet to be cleared on the disk.
pub fn scan(disk: Disk, layout: Layout, edit lost_slots: List<Slot>) -> Catalog {
  var catalog = Catalog { names: Names.new(0) }
  for number in 0..layout.slot_count() {
    slot = u32(number)
    match directory.check(disk, layout, slot) {
      :letter(entry) => {
        key = Key.of(entry.name)
        if catalog.names.find(disk, layout, key) is none {
          catalog.file(disk, layout, key, slot, entry.first)
        } else {
          lost_slots.push(slot)
        }
      }
      :unreadable => lost_slots.push(slot)
      :vacant => {}
    }
  }

  catalog
}

// Readies the catalog for another mount, and returns the slots that hold letters, lowest first.
pub fn Catalog.reset(edit self, disk: Disk, layout: Layout) -> List<Slot> {
  // Slots are taken from the end of the stack, and after a mount the lowest goes first.
  @vacant = @slots_where(state => state == :vacant)
  @vacant.reverse()

  // Placing a name takes a logarithm's work, so a mount only places enough to stay linear.
  unplaced = @slots_where(state => state == :unplaced)
  placing = unplaced.first_items(@letter_count / max_log + 1)
  @order = @order_with(disk, layout, placing)
  for slot in placing { @states[slot] = :placed }

  @slots()
}

// The slots that hold letters, lowest first.
pub fn Catalog.slots(self) -> List<Slot> { @slots_where(state => state != :vacant) }

// The slots that hold letters, in the order of their names' bytes.
pub fn Catalog.sorted_slots(self, disk: Disk, layout: Layout) -> List<Slot> {
  @order_with(disk, layout, @slots_where(state => state == :unplaced))
}

inline fn Catalog.slots_where(self, is_wanted: fn(State) -> Bool) -> List<Slot> {
  var slots = List<Slot>()
  for slot, state in @states {
    if is_wanted(state) { slots.push(u32(slot)) }
  }

  slots
}

// Returns the placed slots and these others, by name.
fn Catalog.order_with(self, disk: Disk, layout: Layout, others: [Slot]) -> List<Slot> {
  placed = @order.filter(slot => @states[slot] == :placed)
  var order = List<Slot>(), rest = placed[..]
  order.reserve_exact(placed.size + others.size)
  for slot in others.sorted_by(slot => directory.name_at(disk, layout, slot)) {
    name = directory.name_at(disk, layout, slot)
    earlier = rest.partition_point(each => directory.name_at(disk, layout, each) < name)
    order.extend(rest[..earlier])
    order.push(slot)
    rest = rest[earlier..]
  }

  order.extend(rest)
  order
}

// The slot that the next new letter gets, or none if the directory is full.
pub fn Catalog.next_vacant(self, layout: Layout) -> Slot? {
  if @vacant.last() is some(slot) { return slot }
  if @states.size < layout.slot_count() { u32(@states.size) } else { none }
}

// Notes a new letter, whose entry has been written to the next vacant slot.
pub fn Catalog.add(edit self, disk: Disk, layout: Layout, key: Key, first: Cluster?) {
  slot = @vacant.pop() else u32(@states.size)
  @file(disk, layout, key, slot, first)
}

// Notes that a letter's entry now leads to another chain.
pub fn Catalog.update(edit self, key: Key, slot: Slot, first: Cluster?) {
  @names.set_first(key, slot, first)
}

// Notes that a letter's entry has been cleared.
pub fn Catalog.remove(edit self, key: Key, slot: Slot) {
  @names.remove(key, slot)
  @states[slot] = :vacant
  @vacant.push(slot)
  @letter_count -= 1
}

fn Catalog.file(edit self, disk: Disk, layout: Layout, key: Key, slot: Slot, first: Cluster?) {
  if @letter_count == @names.room() { @grow(disk, layout) }
  @names.add(key, slot, first)
  @states.grow_to(Int(slot) + 1, :vacant)
  @states[slot] = :unplaced
  @letter_count += 1
}

fn Catalog.grow(edit self, disk: Disk, layout: Layout) {
  @names = Names.new(@letter_count + 1)
  for slot in @slots() {
    entry = directory.load(disk, layout, slot)
    @names.add(Key.of(entry.name), slot, entry.first)
  }
}
