// The directory as it's stored. An entry never crosses a sector, so one write switches it.
//
//     offset  0  the name's size, or 0 in a vacant slot
//             1  the name, padded with zeros
//            47  the damage that a mount found, or 0
//            48  the first cluster
//            52  the text's size
//            56  the text's checksum
//            60  the entry's own checksum

import ./disk { Disk, Sector, blank_sector }
import ./layout { Cluster, Layout, Slot, entries_per_sector }
import ./seal { is_sealed, seal }

pub const max_name_size = 46

const entry_size = 64
const name_start = 1
const damage_at = 47
const first_at = 48
const size_at = 52
const checksum_at = 56
const no_cluster: u32 = 0xffff_ffff

// What a mount found wrong with a letter's chain.
pub type Damage =
  // It shared a cluster with another letter's chain.
  | cross_linked
  // It was too short or too long, looped, or led to a cluster that wasn't the letter's.
  | broken_chain

// The name is UTF-8. It's borrowed, from the caller or from the disk.
pub data Entry { name: [u8], first: Cluster?, size: u32, checksum: u32, damage: Damage? = none }

pub type Contents = vacant | letter(Entry) | unreadable

type Record = [u8; entry_size]

table damage_code(damage: Damage?) -> u8 {
  none                => 0
  some(:cross_linked) => 1
  some(:broken_chain) => 2
}

// A vacant slot is sealed too, so that a wiped sector isn't mistaken for eight vacant slots.
fn encode(entry: Entry?, slot: Slot) -> Record {
  var record: Record = [0; entry_size]
  if entry is some(letter) {
    record[0] = u8(letter.name.size)
    record[name_start..name_start + letter.name.size].copy_from(letter.name)
    record[damage_at] = damage_code(letter.damage)
    record.store_le32(first_at, letter.first else no_cluster)
    record.store_le32(size_at, letter.size)
    record.store_le32(checksum_at, letter.checksum)
  }

  seal(edit record, slot)
  record
}

fn decode(record: [u8], slot: Slot) -> Contents {
  require record.size == entry_size

  if not is_sealed(record, slot) { return :unreadable }
  if record[0] == 0 { return :vacant }
  if record[0] > max_name_size or record[damage_at] > 2 { return :unreadable }
  if name_in(record).utf8() is none { :unreadable } else { :letter(entry_in(record)) }
}

inline fn name_in(record: [u8]) -> [u8] { record[name_start..name_start + Int(record[0])] }

inline fn entry_in(record: [u8]) -> Entry {
  first = record.load_le32(first_at)
  Entry {
    name: name_in(record),
    first: if first == no_cluster { none } else { first },
    size: record.load_le32(size_at),
    checksum: record.load_le32(checksum_at),
    damage: match record[damage_at] {
      0 => none
      1 => :cross_linked
      else => :broken_chain
    },
  }
}

fn sector_of(layout: Layout, slot: Slot) -> Size {
  layout.directory_sector(Int(slot) / entries_per_sector)
}

fn offset_of(slot: Slot) -> Size { Int(slot) % entries_per_sector * entry_size }

fn place(edit sector: Sector, slot: Slot, entry: Entry?) {
  at = offset_of(slot)
  sector[at..at + entry_size].copy_from(encode(entry, slot))
}

inline fn record_at(disk: Disk, layout: Layout, slot: Slot) -> [u8] {
  disk.sectors[sector_of(layout, slot)][offset_of(slot)..][..entry_size]
}

// Reads a slot that may hold anything.
pub fn check(disk: Disk, layout: Layout, slot: Slot) -> Contents {
  decode(record_at(disk, layout, slot), slot)
}

// Reads an entry that has passed `check`, or that this drive wrote.
pub inline fn load(disk: Disk, layout: Layout, slot: Slot) -> Entry {
  entry_in(record_at(disk, layout, slot))
}

pub inline fn name_at(disk: Disk, layout: Layout, slot: Slot) -> [u8] {
  name_in(record_at(disk, layout, slot))
}

pub inline fn prefetch(disk: Disk, layout: Layout, slot: Slot) {
  record_at(disk, layout, slot).prefetch(0)
}

// Puts an entry in a slot, or makes the slot vacant, in a single write.
pub fn store(edit disk: Disk, layout: Layout, slot: Slot, entry: Entry?) {
  disk.rewrite(sector_of(layout, slot), (edit sector) => place(edit sector, slot, entry))
}

// Rewrites an entry with the first cluster and the damage that a mount has settled on.
pub fn amend(edit disk: Disk, layout: Layout, slot: Slot, first: Cluster?, damage: Damage?) {
  record = copy record_at(disk, layout, slot)
  store(edit disk, layout, slot, Entry { ..entry_in(record), first, damage })
}

pub fn store_all_vacant(edit disk: Disk, layout: Layout) {
  for index in 0..layout.directory_size() {
    var sector = blank_sector
    for offset in 0..entries_per_sector {
      place(edit sector, u32(index * entries_per_sector + offset), none)
    }

    disk.write(layout.directory_sector(index), sector)
  }
}
