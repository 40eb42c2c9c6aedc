// Which directory slots hold letters, and how to find one by its title. The entries themselves stay
// on the disk. It's only told of a change once that has been written, so it's never ahead of the
// disk.
part proofs/catalog

import ./chains { are_distinct, is_on }
import ./directory { Contents, Title, contents_on, has_letter, in_wastebasket, on_desk }
import ./disk { Disk }
import ./layout { Cluster, Layout, Slot }
import ./names { Filed, Key, Names, are_in, has_title }

// No directory has more than 2 to this power of slots.
const max_log = 22

// A letter is placed once its slot is in `order`. That's put off until a mount, so a save never
// sorts. A slot that's dropped is vacant, but is still in `newcomers`.
type SlotState = vacant | dropped | new | placed

fn SlotState.is_filed(self) -> Bool { self is :new | :placed }

// `states` stops after the highest slot that has been used, and `vacant` is a stack of the vacant
// slots below that. `order` has the placed slots by name, and `newcomers` has the new ones. Both
// also have slots whose letters have since been deleted, and `order` those that have been renamed,
// until `prune` takes them out.
pub type Catalog {
  pub readonly names: Names,
  letter_count: Size = 0,
  states: List<SlotState> = [],
  vacant: List<Slot> = [],
  order: List<Slot> = [],
  newcomers: List<Slot> = [],
}

// Checks every entry, and also returns the slots that it couldn't file: the leaving ones, and the
// bad ones, which are unreadable or repeat a title. Those count as vacant, though they've yet to be
// dealt with on the disk.
pub fn scan(disk: Disk, layout: Layout) -> (Catalog, List<Slot>) {
  spec contents = contents_on(disk, layout)

  proved require layout.fits(disk)
  claim never panics
  claim result.0.is_ready(contents.size) and are_in(result.0.names.filed, contents)
  claim are_unfiled(result.1, result.0.names.filed, contents, contents.size)
    and are_rising(result.1)

  var catalog = Catalog { names: Names.new(0) }, unfiled = List<Slot>()
  for number in 0..layout.slot_count() {
    invariant catalog.is_valid() and catalog.vacant.is_empty() and catalog.states.size <= number
    invariant are_unfiled(unfiled, catalog.names.filed, contents, number) and are_rising(unfiled)

    slot = u32(number)
    match directory.check(disk, layout, slot) {
      :letter(entry) => {
        key = Key.of(entry.title)
        if catalog.names.find(disk, layout, key) is none {
          catalog.file(disk, layout, key, slot, entry.first)
        } else {
          unfiled.push(slot)
        }
      }
      :unreadable | :leaving(_) => unfiled.push(slot)
      :vacant => {}
    }
  }

  spec scanned = catalog
  for slot, state in reverse catalog.states {
    invariant identical(catalog, Catalog { ..scanned, vacant: catalog.vacant })
      and are_distinct(catalog.vacant)
    invariant every each in catalog.vacant {
      slot <= each < catalog.states.size and not catalog.states[each].is_filed()
    }

    invariant every each in slot..catalog.states.size {
      catalog.states[each].is_filed() or is_on(catalog.vacant, each)
    }

    if not state.is_filed() { catalog.vacant.push(u32(slot)) }
  }

  (catalog, unfiled)
}

// Readies the catalog for another mount.
pub fn Catalog.reset(edit self, disk: Disk, layout: Layout) {
  proved require @is_ready(layout.slot_count())
  proved require layout.fits(disk), are_in(@names.filed, contents_on(disk, layout))
  claim never panics
  claim @is_ready(layout.slot_count()) and identical(@names, old @names)

  // Slots are taken from the end of the stack, and after a mount the lowest goes first.
  @vacant.sort_by_int(slot => -Int(slot))

  // Placing a name takes a logarithm's work, so a mount only places enough to stay linear.
  @prune()
  if @newcomers.is_empty() { return }
  spec pruned = self
  placing = @newcomers.split_off(max(@newcomers.size - @letter_count / max_log - 1, 0))
  @order = merge(disk, layout, @order, placing)
  prove every slot in pruned.newcomers { is_on(@newcomers, slot) or is_on(placing, slot) }
  for at, slot in placing {
    invariant @states.size == pruned.states.size
      and @states.count(state => state.is_filed()) == @letter_count
    invariant every each in 0..@states.size {
      @states[each] == pruned.states[each] or (@states[each] == :placed and is_on(placing, each))
    }

    invariant every done in 0..at { @states[placing[done]] == :placed }

    @states[slot] = :placed
  }
}

// The slots that hold letters, lowest first.
pub fn Catalog.slots(self) -> List<Slot> {
  proved require @is_valid()
  claim never panics
  claim are_slots_of(result, @names.filed)

  var slots = List<Slot>()
  slots.reserve_exact(@letter_count)
  for slot, state in @states {
    invariant are_distinct(slots) and every each in slots { each < slot and @is_filed(each) }
    invariant every each in 0..slot { not @is_filed(each) or is_on(slots, each) }

    if state.is_filed() { slots.push(u32(slot)) }
  }

  slots
}

// Calls `use` with the slots that hold letters, in the order of their names' bytes.
pub fn Catalog.with_sorted<T: Owned>(self, disk: Disk, layout: Layout, use: fn([Slot]) -> T) -> T {
  if @stale_count() == 0 and @newcomers.is_empty() {
    use(@order)
  } else {
    use(@sorted(disk, layout))
  }
}

fn Catalog.sorted(self, disk: Disk, layout: Layout) -> List<Slot> {
  proved require layout.fits(disk), @is_valid(), are_in(@names.filed, contents_on(disk, layout))
  claim never panics
  claim has_slots_of(result, @names.filed)

  proof lists_have_letters(self)
  if @stale_count() == 0 { return merge(disk, layout, @order, @newcomers) }
  placed = @order.filter(slot => @states[slot] == :placed)
  merge(disk, layout, placed, @newcomers.filter(slot => @states[slot] == :new))
}

fn Catalog.stale_count(self) -> Size {
  proved require @is_valid()
  claim never panics
  claim result == @order.size + @newcomers.size - @letter_count

  proof lists_have_letters(self)
  @order.size + @newcomers.size - @letter_count
}

fn Catalog.prune(edit self) {
  proved require @is_valid()
  claim never panics
  claim @is_valid() and @has_only_letters_listed()
  claim identical(@names, old @names)
    and @vacant == old @vacant
    and @states.size == old @states.size

  proof lists_have_letters(self)
  if @stale_count() == 0 { return }
  @order.retain(slot => @states[slot] == :placed)
  for at, slot in @newcomers {
    invariant @states.size == old @states.size
      and @states.count(state => state.is_filed()) == @letter_count
    invariant every each in 0..@states.size {
      @states[each] == (old @states)[each]
        or (@states[each] == :vacant and (old @states)[each] == :dropped)
    }

    invariant every done in 0..at { @states[@newcomers[done]] != :dropped }

    if @states[slot] == :dropped { @states[slot] = :vacant }
  }

  @newcomers.retain(slot => @states[slot] == :new)
}

// Returns all of these slots by name. The placed ones are in that order already.
fn merge(disk: Disk, layout: Layout, placed: [Slot], others: [Slot]) -> List<Slot> {
  proved require layout.fits(disk),
    every slot in placed { has_letter(contents_on(disk, layout), slot) }
  proved require every slot in others { has_letter(contents_on(disk, layout), slot) }
  claim never panics
  claim every slot: Slot {
    is_on(result, slot) == (is_on(placed, slot) or is_on(others, slot))
  }

  var order = List<Slot>(), rest = placed
  order.reserve_exact(placed.size + others.size)
  by_name = others.sorted_by(slot => directory.title_at(disk, layout, slot).name)
  proof reordering_keeps_slots(by_name, others)
  for at, slot in by_name {
    invariant is_permutation(order + rest, placed + by_name[..at])
    invariant every each in rest { has_letter(contents_on(disk, layout), each) }

    name = directory.title_at(disk, layout, slot).name
    earlier = rest.partition_point(each => directory.title_at(disk, layout, each).name < name)
    order.extend(rest[..earlier])
    order.push(slot)
    rest = rest[earlier..]
  }

  order.extend(rest)
  proof reordering_keeps_slots(order, placed + by_name)
  order
}

// The slot that the next new letter gets, or none if the directory is full.
pub fn Catalog.next_vacant(self, layout: Layout) -> Slot? {
  proved require @is_ready(layout.slot_count())
  claim if result is some(slot) {
    slot < layout.slot_count() and not @names.filed.has(slot)
  } else {
    every slot in 0..layout.slot_count() { @names.filed.has(u32(slot)) }
  }

  if @vacant.last() is some(slot) { return slot }
  if @states.size < layout.slot_count() { u32(@states.size) } else { none }
}

// Notes that a letter's entry has been written to the slot that's meant for its title.
pub inline fn Catalog.enter(
  edit self,
  disk: Disk,
  layout: Layout,
  key: Key,
  slot: Slot,
  first: Cluster?,
) {
  proved require layout.fits(disk), @is_ready(layout.slot_count()), key.is_right()
  proved require are_in(@names.filed, contents_on(disk, layout)), key.title.name.size <= 46
  proved require @is_meant_for(layout, slot, key.title)
  claim never panics
  claim @is_ready(layout.slot_count()) and is_added(old @names.filed, @names.filed, slot, key.title)

  if @next_vacant(layout) == slot {
    @add(disk, layout, key, first)
  } else {
    @update(key, slot, first)
  }
}

// Notes a new letter, whose entry has been written to the next vacant slot.
pub fn Catalog.add(edit self, disk: Disk, layout: Layout, key: Key, first: Cluster?) {
  proved require layout.fits(disk), @is_ready(layout.slot_count()), @next_vacant(layout) is not none
  proved require are_in(@names.filed, contents_on(disk, layout)), is_new(key, @names.filed)
  claim never panics
  claim @is_ready(layout.slot_count())
  claim (old self).next_vacant(layout) is some(taken)
    and is_added(old @names.filed, @names.filed, taken, key.title)

  slot = @vacant.pop() else u32(@states.size)
  @file(disk, layout, key, slot, first)
}

// Notes that a letter's entry now leads to another chain.
fn Catalog.update(edit self, key: Key, slot: Slot, first: Cluster?) {
  proved require @is_valid(), key.is_right(), @names.filed.get(slot) == key.title
  claim @names.filed == old @names.filed and @takes_over_from(old self)

  @names.set_first(key, slot, first)
}

// Notes that a letter's entry has a new name or place. It keeps its slot.
pub fn Catalog.retitle(edit self, from: Key, to: Key, slot: Slot, first: Cluster?) {
  proved require @is_valid(), from.is_right(), @names.filed.get(slot) == from.title
  proved require is_new(to, @names.filed)
  claim never panics
  claim is_added(old @names.filed, @names.filed, slot, to.title) and @takes_over_from(old self)
  claim if to.title.name == from.title.name {
    identical(self, Catalog { ..old self, names: @names })
  }

  @names.remove(from, slot)
  @names.add(to, slot, first)

  // Only a new name needs a new position in the order.
  if to.title.name == from.title.name { return }
  if @states[slot] == :placed { @newcomers.push(slot) }
  @states[slot] = :new
}

// Notes that a letter and the discarded one of its name have changed places.
pub fn Catalog.exchange(
  edit self,
  name: [u8],
  outgoing: Slot,
  outgoing_first: Cluster?,
  incoming: Slot,
  incoming_first: Cluster?,
) {
  proved require @is_valid(), name.size <= 46
  proved require @names.filed.get(outgoing) == on_desk(name),
    @names.filed.get(incoming) == in_wastebasket(name)
  claim never panics
  claim @takes_over_from(old self)
  claim @names.filed.get(outgoing) == in_wastebasket(name)
    and @names.filed.get(incoming) == on_desk(name)
  claim every other: Slot {
    other == outgoing
      or other == incoming
      or @names.filed.get(other) == (old @names.filed).get(other)
  }

  current = Key.of(on_desk(name))
  discarded = Key.of(in_wastebasket(name))
  @names.remove(current, outgoing)
  @names.remove(discarded, incoming)
  @names.add(discarded, outgoing, outgoing_first)
  @names.add(current, incoming, incoming_first)
}

// Notes that a letter's entry has been cleared.
pub fn Catalog.remove(edit self, key: Key, slot: Slot) {
  proved require @is_valid(), key.is_right(), @names.filed.get(slot) == key.title
  claim never panics
  claim @names.filed == (old @names.filed).without(slot) and @takes_over_from(old self)

  @names.remove(key, slot)
  @states[slot] = if @states[slot] == :new { :dropped } else { :vacant }
  @vacant.push(slot)
  @letter_count -= 1
  if @stale_count() > @letter_count { @prune() }
}

fn Catalog.file(edit self, disk: Disk, layout: Layout, key: Key, slot: Slot, first: Cluster?) {
  proved require layout.fits(disk), @is_valid(), are_in(@names.filed, contents_on(disk, layout))
  proved require is_new(key, @names.filed),
    slot < layout.slot_count(),
    not @names.filed.has(slot),
    not is_on(@vacant, slot)
  claim never panics
  claim @is_valid() and is_added(old @names.filed, @names.filed, slot, key.title)
  claim @vacant == old @vacant and @states.size == max(old @states.size, slot + 1)

  if @letter_count == @names.room() { @grow(disk, layout) }
  @names.add(key, slot, first)
  @states.grow_to(Int(slot) + 1, :vacant)
  if @states[slot] != :dropped { @newcomers.push(slot) }
  @states[slot] = :new
  @letter_count += 1
}

fn Catalog.grow(edit self, disk: Disk, layout: Layout) {
  proved require layout.fits(disk), @is_valid(), are_in(@names.filed, contents_on(disk, layout))
  claim never panics
  claim @is_valid() and identical(self, Catalog { ..old self, names: @names })
  claim every slot: Slot { @names.filed.get(slot) == (old @names.filed).get(slot) }

  slots = @slots()
  @names = Names.new(@letter_count + 1)
  for at, slot in slots {
    invariant every done in 0..at { @names.filed.has(slots[done]) }
    invariant every later in at..slots.size { not @names.filed.has(slots[later]) }
    invariant every each: Slot {
      not @names.filed.has(each) or @names.filed.get(each) == (old @names.filed).get(each)
    }

    entry = directory.load(disk, layout, slot)
    @names.add(Key.of(entry.title), slot, entry.first)
  }
}

// The claims above are written in these terms.

// Whether it has every letter in the directory under its name, and every other slot is vacant.
pub spec fn Catalog.agrees_with(self, contents: [Contents]) -> Bool {
  @is_ready(contents.size) and are_in(@names.filed, contents) and every slot in 0..contents.size {
    @names.filed.has(u32.wrap(slot)) or contents[slot] is :vacant
  }
}

// Whether a new entry of this title goes in this slot. That's the one which has the title or, if
// none does, the next vacant one.
pub spec fn Catalog.is_meant_for(self, layout: Layout, slot: Slot, title: Title) -> Bool {
  require @is_ready(layout.slot_count())

  @names.filed.get(slot) == title
    or (@next_vacant(layout) == slot and not has_title(@names.filed, title))
}

// Whether it's valid for a directory of this size, and can hand out each slot that isn't filed.
pub spec fn Catalog.is_ready(self, slot_count: Int) -> Bool {
  opaque

  claim if result { @is_valid() }

  @is_valid()
    and @states.size <= slot_count
    and every slot in 0..@states.size { @is_filed(slot) or is_on(@vacant, slot) }
}

pub spec fn Catalog.takes_over_from(self, earlier: Catalog) -> Bool {
  every slot_count: Size {
    if earlier.is_ready(slot_count) { @is_ready(slot_count) }
  }
}

// Whether its fields agree with each other.
pub spec fn Catalog.is_valid(self) -> Bool {
  opaque

  claim if result {
    @names.is_valid() and every slot: Slot { @names.filed.has(slot) == @is_filed(slot) }
  }

  @names.is_valid()
    and @states.size <= 1 << max_log
    and (every slot: Slot { @names.filed.has(slot) == @is_filed(slot) })
    and @letter_count == @states.count(state => state.is_filed())
    and are_distinct(@vacant)
    and (every slot in @vacant { slot < @states.size and not @is_filed(slot) })
    and (every slot in @order { slot < @states.size })
    and (every slot in @newcomers { slot < @states.size })
    and every slot, state in @states {
      match state {
        :vacant => true
        :dropped | :new => is_on(@newcomers, slot)
        :placed => is_on(@order, slot)
      }
    }
}

spec fn Catalog.is_filed(self, slot: Int) -> Bool {
  0 <= slot < @states.size and @states[slot].is_filed()
}

spec fn Catalog.has_only_letters_listed(self) -> Bool {
  (every slot in @order { @is_filed(slot) }) and every slot in @newcomers { @is_filed(slot) }
}

pub spec fn are_rising(slots: [Slot]) -> Bool {
  every i in 0..slots.size {
    every j in 0..i { slots[j] < slots[i] }
  }
}

pub spec fn are_slots_of(slots: [Slot], filed: Filed) -> Bool {
  are_distinct(slots) and has_slots_of(slots, filed)
}

pub spec fn has_slots_of(slots: [Slot], filed: Filed) -> Bool {
  every slot: Slot { is_on(slots, slot) == filed.has(slot) }
}

// Whether, of the first `count` slots, these are the ones that are neither filed nor vacant. Each
// is unreadable or leaving, or repeats the title of a lower slot that's filed.
pub spec fn are_unfiled(slots: [Slot], filed: Filed, contents: [Contents], count: Int) -> Bool {
  count <= contents.size
    and are_distinct(slots)
    and (every slot in 0..count {
      filed.has(u32.wrap(slot)) or contents[slot] is :vacant or is_on(slots, slot)
    })
    and every slot in slots {
      slot < count and not filed.has(slot) and match contents[slot] {
        :vacant => false
        :unreadable | :leaving(_) => true
        :letter(entry) => any lower: Slot { lower < slot and filed.get(lower) == entry.title }
      }
    }
}

pub spec fn is_new(key: Key, filed: Filed) -> Bool {
  key.is_right() and key.title.name.size <= 46 and not has_title(filed, key.title)
}

pub spec fn is_added(earlier: Filed, later: Filed, slot: Slot, title: Title) -> Bool {
  later.get(slot) == title
    and every other: Slot { other == slot or later.get(other) == earlier.get(other) }
}
