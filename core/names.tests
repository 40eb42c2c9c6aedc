import ./directory { Entry, Place, on_desk }
import ./layout { sectors_for }

const forty = Layout.of(sectors_for(40))

// Files these titles in a table of one bucket, so that all but eight are crowded out.
fn filed(titles: [Title]) -> (Disk, Names) {
  var disk = Disk.blank(forty.sector_count), names = Names.new(0)
  for slot, title in titles {
    directory.store(
      edit disk,
      forty,
      u32(slot),
      :letter(Entry { title, first: none, size: 0, checksum: 0 }),
    )
    names.add(Key.of(title), u32(slot), none)
  }

  (disk, names)
}

test "names that overflow their bucket are still found and removed" {
  spellings = List.filled_by(40, number => "x".repeat(number + 1))
  (disk, full) = filed(spellings.map(name => on_desk(name)))
  var names = copy full
  removed = each(0..40)
  names.remove(Key.of(on_desk(spellings[removed])), u32(removed))
  for slot, name in spellings {
    expect names.find(disk, forty, Key.of(on_desk(name)))
      == if slot == removed { none } else { u32(slot) }
  }
}

test "two names with one hash are told apart by any byte, and removed one at a time" {
  size = each(1..=46)
  at = each(0..size)
  one = "a".repeat(size)
  other = one[..at] + "b" + one[at + 1..]
  (disk, _) = filed([on_desk(one), on_desk(other)])

  var names = Names.new(0)
  names.add(Key { title: on_desk(one), hash: 0 }, 0, none)
  expect names.find(disk, forty, Key { title: on_desk(other), hash: 0 }) is none
  names.add(Key { title: on_desk(other), hash: 0 }, 1, none)
  names.set_first(Key { title: on_desk(other), hash: 0 }, 1, 7)
  expect names.find(disk, forty, Key { title: on_desk(one), hash: 0 }) == 0
  names.remove(Key { title: on_desk(one), hash: 0 }, 0)
  expect names.find(disk, forty, Key { title: on_desk(one), hash: 0 }) is none
  expect names.guess(forty, Key { title: on_desk(other), hash: 0 }) == (1, 7)
}

test "a crowded name is found and removed in each place separately" {
  spellings = List.filled_by(20, number => "{number}")
  titles =
    List.filled_by(40, slot => Title { name: spellings[slot / 2], place: Place.all[slot % 2] })
  (disk, full) = filed(titles)
  var names = copy full
  removed = each(0..40)
  names.remove(Key.of(titles[removed]), u32(removed))
  for slot, title in titles {
    expect names.find(disk, forty, Key.of(title)) == if slot == removed { none } else { u32(slot) }
  }
}

test "two titles with one name and one hash are told apart by their places" {
  (disk, _) = filed([on_desk("aunt")])
  var names = Names.new(0)
  names.add(Key { title: on_desk("aunt"), hash: 0 }, 0, none)
  expect names.find(disk, forty, Key { title: directory.in_wastebasket("aunt"), hash: 0 }) is none
}

expect Layout.of(1 << 23).slot_count() <= 1 << field_bits
expect directory.max_name_size <= 8 * multipliers.size
