import ./directory { Entry }
import ./layout { sectors_for }

const forty = Layout.of(sectors_for(40))

// Files these names in a table of one bucket, so that all but eight are crowded out.
fn filed(spellings: [Text]) -> (Disk, Names) {
  var disk = Disk.blank(forty.sector_count), names = Names.new(0)
  for slot, name in spellings {
    directory.store(edit disk, forty, u32(slot), Entry { name, first: none, size: 0, checksum: 0 })
    names.add(Key.of(name), u32(slot), none)
  }

  (disk, names)
}

test "names that overflow their bucket are still found and removed" {
  spellings = List.filled_by(40, number => "x".repeat(number + 1))
  (disk, full) = filed(spellings)
  var names = copy full
  removed = each(0..40)
  names.remove(Key.of(spellings[removed]), u32(removed))
  for slot, name in spellings {
    expect names.find(disk, forty, Key.of(name)) == if slot == removed { none } else { u32(slot) }
  }
}

test "two names with one hash are told apart by any byte, and removed one at a time" {
  size = each(1..=46)
  at = each(0..size)
  one = "a".repeat(size)
  other = one[..at] + "b" + one[at + 1..]
  (disk, _) = filed([one, other])

  var names = Names.new(0)
  names.add(Key { name: one, hash: 0 }, 0, none)
  expect names.find(disk, forty, Key { name: other, hash: 0 }) is none
  names.add(Key { name: other, hash: 0 }, 1, none)
  names.set_first(Key { name: other, hash: 0 }, 1, 7)
  expect names.find(disk, forty, Key { name: one, hash: 0 }) == 0
  names.remove(Key { name: one, hash: 0 }, 0)
  expect names.find(disk, forty, Key { name: one, hash: 0 }) is none
  expect names.guess(forty, Key { name: other, hash: 0 }) == (1, 7)
}

expect Layout.of(1 << 23).slot_count() <= 1 << field_bits
expect directory.max_name_size <= 8 * multipliers.size
