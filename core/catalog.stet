// Which directory slots hold letters, and how to find one by its name. The entries themselves stay
// on the disk. It's only told of a change once that has been written, so it's never ahead of the
// disk.
import ./directory
import ./disk { Disk }
import ./layout { Cluster, Layout, Slot }
import ./names { Key, Names }

// No directory has more than 2 to this power of slots.
const max_log = 22

// A letter is placed once its slot is in `order`. That's put off until a mount, so a save never
// sorts. A slot that's dropped is vacant, but is still in `newcomers`.
type State = vacant | dropped | new | placed

fn State.is_filed(self) -> Bool { self is :new | :placed }

// `states` stops after the highest slot that has been used, and `vacant` is a stack of the vacant
// slots below that. `order` has the placed slots by name, and `newcomers` has the new ones. Both
// also have slots whose letters have since been deleted, until `prune` takes those out.
pub type Catalog {
  pub readonly names: Names,
  letter_count: Size = 0,
  states: List<State> = [],
  vacant: List<Slot> = [],
  order: List<Slot> = [],
  newcomers: List<Slot> = [],
}

// Checks every entry, and lists the slots that are unreadable or repeat a name. Those count as
// vacant, though they've yet to be cleared on the disk.
pub fn scan(disk: Disk, layout: Layout, edit lost_slots: List<Slot>) -> Catalog {
  var catalog = Catalog { names: Names.new(0) }
  for number in 0..layout.slot_count() {
    slot = u32(number)
    match directory.check(disk, layout, slot) {
      :letter(entry) => {
        key = Key.of(entry.name)
        if catalog.names.find(disk, layout, key) is none {
          catalog.file(disk, layout, key, slot, entry.first)
        } else {
          lost_slots.push(slot)
        }
      }
      :unreadable => lost_slots.push(slot)
      :vacant => {}
    }
  }

  for slot, state in reverse catalog.states {
    if state == :vacant { catalog.vacant.push(u32(slot)) }
  }

  catalog
}

// Readies the catalog for another mount.
pub fn Catalog.reset(edit self, disk: Disk, layout: Layout) {
  // Slots are taken from the end of the stack, and after a mount the lowest goes first.
  @vacant.sort_by_int(slot => -Int(slot))

  // Placing a name takes a logarithm's work, so a mount only places enough to stay linear.
  @prune()
  if @newcomers.is_empty() { return }
  placing = @newcomers.split_off(max(@newcomers.size - @letter_count / max_log - 1, 0))
  @order = merge(disk, layout, @order, placing)
  for slot in placing { @states[slot] = :placed }
}

// The slots that hold letters, lowest first.
pub fn Catalog.slots(self) -> List<Slot> {
  var slots = List<Slot>()
  slots.reserve_exact(@letter_count)
  for slot, state in @states {
    if state.is_filed() { slots.push(u32(slot)) }
  }

  slots
}

// Calls `use` with the slots that hold letters, in the order of their names' bytes.
pub fn Catalog.with_sorted<T: Owned>(self, disk: Disk, layout: Layout, use: fn([Slot]) -> T) -> T {
  if @stale_count() == 0 {
    if @newcomers.is_empty() { return use(@order) }
    return use(merge(disk, layout, @order, @newcomers))
  }

  placed = @order.filter(slot => @states[slot] == :placed)
  use(merge(disk, layout, placed, @newcomers.filter(slot => @states[slot] == :new)))
}

fn Catalog.stale_count(self) -> Size { @order.size + @newcomers.size - @letter_count }

fn Catalog.prune(edit self) {
  if @stale_count() == 0 { return }
  @order.retain(slot => @states[slot] == :placed)
  for slot in @newcomers {
    if @states[slot] == :dropped { @states[slot] = :vacant }
  }

  @newcomers.retain(slot => @states[slot] == :new)
}

// Returns all of these slots by name. The placed ones are in that order already.
fn merge(disk: Disk, layout: Layout, placed: [Slot], others: [Slot]) -> List<Slot> {
  var order = List<Slot>(), rest = placed
  order.reserve_exact(placed.size + others.size)
  for slot in others.sorted_by(slot => directory.name_at(disk, layout, slot)) {
    name = directory.name_at(disk, layout, slot)
    earlier = rest.partition_point(each => directory.name_at(disk, layout, each) < name)
    order.extend(rest[..earlier])
    order.push(slot)
    rest = rest[earlier..]
  }

  order.extend(rest)
  order
}

// The slot that the next new letter gets, or none if the directory is full.
pub fn Catalog.next_vacant(self, layout: Layout) -> Slot? {
  if @vacant.last() is some(slot) { return slot }
  if @states.size < layout.slot_count() { u32(@states.size) } else { none }
}

// Notes a new letter, whose entry has been written to the next vacant slot.
pub fn Catalog.add(edit self, disk: Disk, layout: Layout, key: Key, first: Cluster?) {
  slot = @vacant.pop() else u32(@states.size)
  @file(disk, layout, key, slot, first)
}

// Notes that a letter's entry now leads to another chain.
pub fn Catalog.update(edit self, key: Key, slot: Slot, first: Cluster?) {
  @names.set_first(key, slot, first)
}

// Notes that a letter's entry has been cleared.
pub fn Catalog.remove(edit self, key: Key, slot: Slot) {
  @names.remove(key, slot)
  @states[slot] = if @states[slot] == :new { :dropped } else { :vacant }
  @vacant.push(slot)
  @letter_count -= 1
  if @stale_count() > @letter_count { @prune() }
}

fn Catalog.file(edit self, disk: Disk, layout: Layout, key: Key, slot: Slot, first: Cluster?) {
  if @letter_count == @names.room() { @grow(disk, layout) }
  @names.add(key, slot, first)
  @states.grow_to(Int(slot) + 1, :vacant)
  if @states[slot] != :dropped { @newcomers.push(slot) }
  @states[slot] = :new
  @letter_count += 1
}

fn Catalog.grow(edit self, disk: Disk, layout: Layout) {
  @names = Names.new(@letter_count + 1)
  for slot in @slots() {
    entry = directory.load(disk, layout, slot)
    @names.add(Key.of(entry.name), slot, entry.first)
  }
}
