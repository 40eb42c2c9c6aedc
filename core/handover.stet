// How one letter takes another's place on the desk, and that one goes to the wastebasket, as a
// single change. Their entries may be in different sectors, so it takes three writes:
//
//  1. The old letter is marked as leaving.
//  2. The new one is put on the desk.
//  3. The old one is marked as discarded.
//
// A leaving letter counts as discarded if the desk has another of its name, and otherwise as still
// on the desk. So the second write makes the whole change. The third makes it last, even if the new
// entry goes bad. If an ejection leaves a letter marked as leaving, the next mount settles it.
part proofs/handover

import ./catalog { are_rising }
import ./chains { is_on }
import ./directory {
  Contents, Entry, Place, Title, contents_on, entry_at, in_wastebasket, is_storable, leaver_at,
  on_desk,
}
import ./disk { Disk }
import ./layout { Layout, Slot }
import ./names { Key, Names }
import ./problem { Problem }
import ./rescue { has_titles_of }
import ./rules { State, is_titled, slot_titled }

// Puts `entry` in the incoming slot, and discards the letter of its name in the outgoing one.
pub fn hand_over(edit disk: Disk, layout: Layout, outgoing: Slot, incoming: Slot, entry: Entry)
    fails Problem {
  spec was = contents_on(old disk, layout)
  spec done = handed_over(was, outgoing, incoming, entry)

  proved require layout.fits(disk),
    is_storable(:letter(entry)),
    can_hand_over(was, outgoing, incoming, entry)
  claim never panics except [Disk.count_write]
  claim fails or disk.is_still_in(old disk)
  claim layout.changes_only(old disk, disk, :directory)
  claim if succeeds {
    contents_on(disk, layout) == done
  } else {
    fails :ejected and disk.is_ejected()
  }

  // Wherever it's ejected, it has happened entirely or not at all.
  claim settled_contents(contents_on(disk, layout)) == done
    or (fails and settled_contents(contents_on(disk, layout)) == was)

  proof second_write_decides(was, outgoing, incoming, entry)
  directory.mark_leaving(edit disk, layout, outgoing)
  directory.store(edit disk, layout, incoming, :letter(entry))
  directory.retitle(edit disk, layout, outgoing, in_wastebasket(entry.title.name))
}

// Gives each leaving letter in these slots its place for good, and returns whether there were any.
// `taken` has the titles of the other letters.
pub fn settle(edit disk: Disk, layout: Layout, taken: Names, slots: [Slot]) -> Bool fails Problem {
  spec was = contents_on(old disk, layout)

  proved require layout.fits(disk), taken.is_valid(), has_titles_of(taken.filed, was)
  proved require are_rising(slots), every slot in slots { slot < was.size }
  proved require every slot in 0..was.size { leaver_at(was, slot) is none or is_on(slots, slot) }
  claim never panics except [Disk.count_write]
  claim fails or disk.is_still_in(old disk)
  claim layout.changes_only(old disk, disk, :directory)
  claim if succeeds {
    contents_on(disk, layout) == settled_contents(was)
      and (result or contents_on(disk, layout) == was)
  } else {
    fails :ejected and disk.is_ejected()
  }

  // Wherever it's ejected, the rest will be settled in the same way.
  claim settled_contents(contents_on(disk, layout)) == settled_contents(was) by {
    others_settle_alike(was, contents_on(disk, layout))
  }

  proof each_slot_is_settled(was)

  // Only a forged disk has two leaving letters of one name. The lower one gets the desk.
  var seen = Set<List<u8>>()
  for at, slot in slots {
    invariant layout.changes_only(old disk, disk, :directory)
      and is_partly_settled(was, contents_on(disk, layout))
    invariant every done in 0..at {
      contents_on(disk, layout)[slots[done]] == settled_contents(was)[slots[done]]
    }

    invariant every later in at..slots.size {
      contents_on(disk, layout)[slots[later]] == was[slots[later]]
    }

    invariant every name: List<u8> {
      seen.has(name) == any done in 0..at { is_leaver_named(was, slots[done], name) }
    }

    invariant not seen.is_empty() or contents_on(disk, layout) == was

    :leaving(entry) = directory.check(disk, layout, slot) else continue
    name = copy entry.title.name
    is_replaced = seen.has(name) or taken.find(disk, layout, Key.of(on_desk(name))) is not none
    prove seen.has(name) == (first_leaver(was, name) != Int(slot))
    prove is_replaced == (place_due(was, slot, name) == :wastebasket)
    place: Place = if is_replaced { :wastebasket } else { :desk }
    directory.retitle(edit disk, layout, slot, Title { name, place })
    seen.add(name)
  }

  not seen.is_empty()
}

// The claims about handovers are written in these terms.

// Whether no letter is leaving, and the entry's title is on the desk in just the outgoing slot.
pub spec fn can_hand_over(
  contents: [Contents],
  outgoing: Int,
  incoming: Int,
  entry: Entry,
) -> Bool {
  is_settled(contents)
    and entry.title.place == :desk
    and 0 <= incoming < contents.size
    and incoming != outgoing
    and is_titled(contents, outgoing, entry.title)
    and every other in 0..contents.size {
      other == outgoing or not is_titled(contents, other, entry.title)
    }
}

pub spec fn handed_over(
  contents: [Contents],
  outgoing: Int,
  incoming: Int,
  entry: Entry,
) -> [Contents] {
  require 0 <= incoming < contents.size

  with_discarded(contents, outgoing).with_item_at(incoming, :letter(entry))
}

spec fn with_discarded(contents: [Contents], slot: Int) -> [Contents] {
  entry = entry_at(contents, slot) else return contents
  contents.with_item_at(slot, :letter(entry.moved_to(:wastebasket)))
}

// What a disk says once each leaving letter has been given its place.
pub spec fn after_settling(state: State) -> State {
  State { ..state, contents: settled_contents(state.contents) }
}

pub spec fn settled_contents(contents: [Contents]) -> [Contents] {
  opaque

  claim result.size == contents.size

  range_list(0, contents.size).map(slot => settled_slot(contents, slot))
}

spec fn settled_slot(contents: [Contents], slot: Int) -> Contents {
  require 0 <= slot < contents.size

  entry = leaver_at(contents, slot) else return contents[slot]
  :letter(entry.moved_to(place_due(contents, slot, entry.title.name)))
}

spec fn place_due(contents: [Contents], slot: Int, name: [u8]) -> Place {
  if slot_titled(contents, on_desk(name)) is none and first_leaver(contents, name) == slot {
    :desk
  } else {
    :wastebasket
  }
}

// The lowest slot that has a leaving letter of this name.
spec fn first_leaver(contents: [Contents], name: [u8]) -> Int? {
  opaque

  claim if result is some(slot) { is_leaver_named(contents, slot, name) }
  claim every lower in 0..(result else contents.size) { not is_leaver_named(contents, lower, name) }

  contents.find_where(each => each is :leaving(entry) and entry.title.name == name)
}

spec fn is_leaver_named(contents: [Contents], slot: Int, name: [u8]) -> Bool {
  leaver_at(contents, slot) is some(entry) and entry.title.name == name
}

pub spec fn is_settled(contents: [Contents]) -> Bool {
  opaque

  claim if result { settled_contents(contents) == contents }

  every slot in 0..contents.size { leaver_at(contents, slot) is none }
}
