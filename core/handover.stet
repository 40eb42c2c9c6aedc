// How one letter takes another's place on the desk, and that one goes to the wastebasket, as a
// single change. Their entries may be in different sectors, so it takes three writes:
//
//  1. The old letter is marked as leaving.
//  2. The new one is put on the desk.
//  3. The old one is marked as discarded.
//
// A leaving letter counts as discarded if the desk has another of its name, and otherwise as still
// on the desk. So the second write makes the whole change. The third makes it last, even if the new
// entry goes bad. If an ejection leaves a letter marked as leaving, the next mount settles it.
import ./chains { are_distinct, is_on }
import ./directory { Contents, Entry, Place, contents_on, has_letter, is_storable, on_desk }
import ./disk { Disk }
import ./layout { Layout, Slot }
import ./names { Key, Names }
import ./problem { Problem }
import ./rescue { has_titles_of }

// Puts `entry` in the incoming slot, and discards the letter of its name in the outgoing one.
pub fn hand_over(edit disk: Disk, layout: Layout, outgoing: Slot, incoming: Slot, entry: Entry)
    fails Problem {
  spec was = contents_on(old disk, layout)

  proved require layout.fits(disk),
    has_letter(was, outgoing),
    incoming < was.size,
    is_storable(entry)

  directory.move(edit disk, layout, outgoing, :desk, is_leaving: true)
  directory.store(edit disk, layout, incoming, entry)
  directory.move(edit disk, layout, outgoing, :wastebasket)
}

// Gives each leaving letter in these slots its place for good, and returns whether there were any.
// `taken` has the titles of the other letters.
pub fn settle(edit disk: Disk, layout: Layout, taken: Names, slots: [Slot]) -> Bool fails Problem {
  spec was = contents_on(old disk, layout)

  proved require layout.fits(disk), taken.is_valid(), has_titles_of(taken.filed, was)

  // Only a forged disk has two leaving letters of one name. The lower one gets the desk.
  var seen = Set<List<u8>>()
  for slot in slots {
    :leaving(entry) = directory.check(disk, layout, slot) else continue
    name = copy entry.title.name
    is_replaced = seen.has(name) or taken.find(disk, layout, Key.of(on_desk(name))) is not none
    directory.move(edit disk, layout, slot, if is_replaced { :wastebasket } else { :desk })
    seen.add(name)
  }

  not seen.is_empty()
}
