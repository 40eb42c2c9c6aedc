const aunt = Entry { title: on_desk("Tante Zoë"), first: 3, size: 2000, checksum: 0xfeed }

type Name = Text where 1 <= it.size <= max_name_size
data Fields { name: Name, place: Place, first: Cluster?, size: u32, checksum: u32, damage: Damage? }

test "an entry reads back as it was written" (fields: Fields, slot: Slot) {
  Fields { name, place, size, damage, .. } = fields
  is_rescued = damage == :lost_entry or (damage == :cross_linked and each(false, true))
  checksum = if is_rescued { none } else { some(fields.checksum) }
  entry = Entry { title: Title { name, place }, first: fields.first, size, checksum, damage }

  // The highest number isn't a cluster on any disk, and is stored to mean that there's none.
  first = if entry.first == no_cluster { none } else { entry.first }
  expect decode(encode(:letter(entry), slot), slot) == :letter(Entry { ..entry, first })
}

expect decode(encode(:leaving(aunt), 5), 5) == :leaving(aunt)

test "the longest name doesn't run into the fields after it" {
  name = "z".repeat(max_name_size)
  entry = Entry { ..aunt, title: Title { name, place: each(Place.all) }, damage: :broken_chain }
  expect decode(encode(:letter(entry), 0), 0) == :letter(entry)
}

test "a change to any byte makes an entry unreadable" {
  var record = encode(each(Contents.letter(aunt), Contents.vacant), 5)
  record[each(0..entry_size)] ^= 0x10
  expect decode(record, 5) == :unreadable
}

test "an entry that's wiped or in the wrong slot is unreadable" {
  expect decode([0; entry_size], 0) == :unreadable
  expect decode(encode(:letter(aunt), 5), 6) == :unreadable
}

test "nonsense is unreadable even under a good checksum" {
  (at, byte) = each((0, 47), (name_start, 0xff), (codes_at, 5), (codes_at, 21), (codes_at, 48))
  var record = encode(:letter(aunt), 5)
  record[at] = u8(byte)
  seal(edit record, 5)
  expect decode(record, 5) == :unreadable
}

test "storing an entry takes one write, and leaves the other slots alone" {
  layout = Layout.of(40)
  slot = u32(each(0..layout.slot_count()))
  var disk = Disk.blank(40)
  store_all_vacant(edit disk, layout)
  disk.eject_after(1)
  store(edit disk, layout, slot, :letter(aunt))
  for other in 0..layout.slot_count() {
    expect check(disk, layout, u32(other)) == if other == slot { :letter(aunt) } else { :vacant }
  }
}
