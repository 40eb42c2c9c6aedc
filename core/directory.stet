// The directory as it's stored. An entry never crosses a sector, so one write switches it.
//
//     offset  0  the name's size, or 0 in a vacant slot
//             1  the name, padded with zeros
//            47  the damage that a mount found or 0, plus 16 if discarded or 32 if leaving
//            48  the first cluster
//            52  the text's size
//            56  the text's checksum, or 0 for a rescued letter
//            60  the entry's own checksum

part proofs/directory

import ./disk { Disk, Sector, blank_sector }
import ./layout { Cluster, Layout, Slot, entries_per_sector }
import ./problem { Problem }
import ./seal { has_seal, is_sealed, seal }

pub const max_name_size = 46

const entry_size = 64
const name_start = 1
const codes_at = 47
const first_at = 48
const size_at = 52
const checksum_at = 56
const no_cluster: u32 = 0xffff_ffff

// What a mount found wrong with a letter.
pub type Damage =
  // Its chain shared a cluster with another letter's.
  | cross_linked
  // Its chain was too short or too long, looped, or led to a cluster that wasn't the letter's.
  | broken_chain
  // Its entry went bad, and its chain was rescued under a made-up name.
  | lost_entry

// A letter is on the desk unless it has been discarded.
pub type Place = desk | wastebasket

// What a letter is found by. The name is UTF-8. It's borrowed, from the caller or from the disk.
pub data Title { name: [u8], place: Place }

pub fn on_desk(name: [u8]) -> Title { Title { name, place: :desk } }

pub fn in_wastebasket(name: [u8]) -> Title { Title { name, place: :wastebasket } }

// A rescued letter has no checksum, so no text can pass as its whole one.
pub data Entry { title: Title, first: Cluster?, size: u32, checksum: u32?, damage: Damage? = none }
  where 1 <= title.name.size <= max_name_size

pub fn Entry.moved_to(self, place: Place) -> Entry {
  Entry { ..self, title: Title { name: @title.name, place } }
}

pub type Contents =
  | vacant
  | letter(Entry)
  // A letter that's being replaced, as handover.stet explains. Its place is still the desk.
  | leaving(Entry)
  | unreadable

type Record = [u8; entry_size]

// One byte holds two codes. The damage code also says whether there's a checksum, as that has to
// outlast a note of a cross-link.
const unmarked_code = 0
const cross_linked_code = 1
const broken_chain_code = 2
const rescued_code = 3
const rescued_cross_linked_code = 4
const last_damage_code = rescued_cross_linked_code

// The place code is multiplied by `place_code_unit`, and added to that.
const desk_code = 0
const wastebasket_code = 1
const leaving_code = 2
const last_place_code = leaving_code
const place_code_unit = 16

table damage_code(damage: Damage?, checksum: u32?) -> u8 {
  none                | _       => unmarked_code
  some(:cross_linked) | some(_) => cross_linked_code
  some(:broken_chain) | _       => broken_chain_code
  some(:lost_entry)   | _       => rescued_code
  some(:cross_linked) | none    => rescued_cross_linked_code
}

inline table damage_for(code: u8) -> Damage? {
  directory.unmarked_code             => none
  directory.cross_linked_code         => :cross_linked
  directory.broken_chain_code         => :broken_chain
  directory.rescued_cross_linked_code => :cross_linked
  else                                => :lost_entry
}

inline fn place_code(contents: Contents) -> u8 {
  match contents {
    :leaving(_) => leaving_code
    :letter(entry) if entry.title.place == :wastebasket => wastebasket_code
    else => desk_code
  }
}

// A vacant slot is sealed too, so that a wiped sector isn't mistaken for eight vacant slots.
fn encode(contents: Contents, slot: Slot) -> Record {
  claim if is_storable(contents) { contents_in(result, slot) == contents }

  var record: Record = [0; entry_size]
  if contents is :letter(entry) | :leaving(entry) {
    name = entry.title.name
    record[0] = u8(name.size)
    record[name_start..name_start + name.size].copy_from(name)
    record[codes_at] =
      place_code(contents) * place_code_unit + damage_code(entry.damage, entry.checksum)
    record.store_le32(first_at, entry.first else no_cluster)
    record.store_le32(size_at, entry.size)
    record.store_le32(checksum_at, entry.checksum else 0)
  }

  seal(edit record, slot)

  record
}

inline fn decode(record: [u8], slot: Slot) -> Contents {
  require record.size == entry_size

  claim result == contents_in(record, slot)

  if not is_sealed(record, slot) { return :unreadable }
  if record[0] == 0 { return :vacant }
  if record[0] > max_name_size or not has_known_codes(record) { return :unreadable }
  if name_in(record).utf8() is none { return :unreadable }

  entry = entry_in(record)
  if place_code_in(record) == leaving_code { :leaving(entry) } else { :letter(entry) }
}

inline fn name_in(record: [u8]) -> [u8] { record[name_start..name_start + Int(record[0])] }

inline fn damage_code_in(record: [u8]) -> u8 { record[codes_at] % place_code_unit }

inline fn place_code_in(record: [u8]) -> u8 { record[codes_at] / place_code_unit }

inline fn has_known_codes(record: [u8]) -> Bool {
  damage_code_in(record) <= last_damage_code and place_code_in(record) <= last_place_code
}

inline fn title_in(record: [u8]) -> Title {
  Title {
    name: name_in(record),
    place: if place_code_in(record) == wastebasket_code { :wastebasket } else { :desk },
  }
}

inline fn entry_in(record: [u8]) -> Entry {
  first = record.load_le32(first_at)
  code = damage_code_in(record)
  is_rescued = code == rescued_code or code == rescued_cross_linked_code
  Entry {
    title: title_in(record),
    first: if first == no_cluster { none } else { first },
    size: record.load_le32(size_at),
    checksum: if is_rescued { none } else { record.load_le32(checksum_at) },
    damage: damage_for(code),
  }
}

fn sector_of(layout: Layout, slot: Slot) -> Size {
  layout.directory_sector(Int(slot) / entries_per_sector)
}

fn offset_of(slot: Slot) -> Size { Int(slot) % entries_per_sector * entry_size }

fn put(edit sector: Sector, slot: Slot, contents: Contents) {
  claim if is_storable(contents) { contents_in(record_in(sector, slot), slot) == contents }
  claim every at in 0..512 { at / 64 == slot % 8 or sector[at] == (old sector)[at] }

  at = offset_of(slot)
  sector[at..at + entry_size].copy_from(encode(contents, slot))
}

inline fn record_at(disk: Disk, layout: Layout, slot: Slot) -> [u8] {
  disk.sectors[sector_of(layout, slot)][offset_of(slot)..][..entry_size]
}

// Reads a slot that may hold anything.
pub inline fn check(disk: Disk, layout: Layout, slot: Slot) -> Contents {
  proved require layout.fits(disk), slot < layout.slot_count()
  claim never panics
  claim result == contents_on(disk, layout)[slot]

  decode(record_at(disk, layout, slot), slot)
}

// Reads an entry that has passed `check`, or that this drive wrote.
pub inline fn load(disk: Disk, layout: Layout, slot: Slot) -> Entry {
  proved require layout.fits(disk), has_letter(contents_on(disk, layout), slot)
  claim never panics
  claim contents_on(disk, layout)[slot] == :letter(result)

  proof record_is_read(disk, layout, slot)
  entry_in(record_at(disk, layout, slot))
}

pub inline fn title_at(disk: Disk, layout: Layout, slot: Slot) -> Title {
  proved require layout.fits(disk), has_letter(contents_on(disk, layout), slot)
  claim never panics
  claim entry_at(contents_on(disk, layout), slot)?.title == result

  title_in(record_at(disk, layout, slot))
}

pub inline fn prefetch(disk: Disk, layout: Layout, slot: Slot) {
  proved require layout.fits(disk), slot < layout.slot_count()
  claim never panics

  record_at(disk, layout, slot).prefetch(0)
}

// Changes what a slot holds, in a single write.
pub fn store(edit disk: Disk, layout: Layout, slot: Slot, contents: Contents) fails Problem {
  proved require layout.fits(disk), slot < layout.slot_count(), is_storable(contents)
  claim layout.changes_only(old disk, disk, :directory)
  claim if fails { disk.sectors == old disk.sectors and fails :ejected }
  claim fails == disk.is_ejected()

  // Every other slot is as it was.
  claim if succeeds {
    contents_on(disk, layout) == contents_on(old disk, layout).with_item_at(slot, contents)
  }

  disk.rewrite(sector_of(layout, slot), (edit sector) => put(edit sector, slot, contents))
  proof one_record_changes(
    layout.sectors_in(old disk, :directory),
    layout.sectors_in(disk, :directory),
    slot,
  )
}

// Rewrites an entry with the first cluster and the damage that a mount has settled on.
pub fn amend(edit disk: Disk, layout: Layout, slot: Slot, first: Cluster?, damage: Damage?)
    fails Problem {
  spec was = contents_on(old disk, layout)

  proved require layout.fits(disk), has_letter(was, slot), first != no_cluster
  proved require has_code(damage, entry_at(was, slot)?.checksum)
  claim layout.changes_only(old disk, disk, :directory)
  claim if fails { disk.sectors == old disk.sectors and fails :ejected }
  claim fails == disk.is_ejected()
  claim if succeeds and entry_at(was, slot) is some(entry) {
    contents_on(disk, layout) == was.with_item_at(slot, :letter(Entry { ..entry, first, damage }))
  }

  proof record_is_read(disk, layout, slot)
  record = copy record_at(disk, layout, slot)
  store(edit disk, layout, slot, :letter(Entry { ..entry_in(record), first, damage }))
}

// Rewrites an entry with nothing changed but its name or its place. If it was leaving, that's over.
pub fn retitle(edit disk: Disk, layout: Layout, slot: Slot, title: Title) fails Problem {
  spec was = contents_on(old disk, layout)

  proved require layout.fits(disk), has_letter(was, slot) or leaver_at(was, slot) is not none
  proved require 1 <= title.name.size <= max_name_size, is_utf8(title.name)
  claim layout.changes_only(old disk, disk, :directory)
  claim if fails { disk.sectors == old disk.sectors and fails :ejected }
  claim fails == disk.is_ejected()
  claim if succeeds and (entry_at(was, slot) else leaver_at(was, slot)) is some(entry) {
    contents_on(disk, layout) == was.with_item_at(slot, :letter(Entry { ..entry, title }))
  }

  proof record_is_read(disk, layout, slot)
  Entry { first, size, checksum, damage, .. } = entry_in(record_at(disk, layout, slot))
  store(edit disk, layout, slot, :letter(Entry { title, first, size, checksum, damage }))
}

// Rewrites the entry of a letter on the desk, to say that it's leaving.
pub fn mark_leaving(edit disk: Disk, layout: Layout, slot: Slot) fails Problem {
  spec was = contents_on(old disk, layout)

  proved require layout.fits(disk), entry_at(was, slot)?.title.place == :desk
  claim layout.changes_only(old disk, disk, :directory)
  claim if fails { disk.sectors == old disk.sectors and fails :ejected }
  claim fails == disk.is_ejected()
  claim if succeeds and entry_at(was, slot) is some(entry) {
    contents_on(disk, layout) == was.with_item_at(slot, :leaving(entry))
  }

  proof record_is_read(disk, layout, slot)
  record = copy record_at(disk, layout, slot)
  store(edit disk, layout, slot, :leaving(entry_in(record)))
}

pub fn store_all_vacant(edit disk: Disk, layout: Layout) fails Problem {
  proved require layout.fits(disk)
  claim fails or disk.is_still_in(old disk)
  claim layout.changes_only(old disk, disk, :directory)
  claim if succeeds {
    every contents in contents_on(disk, layout) { contents is :vacant }
  } else {
    fails :ejected and disk.is_ejected()
  }

  for index in 0..layout.directory_size() {
    invariant layout.changes_only(old disk, disk, :directory)
    invariant every slot in 0..index * 8 {
      is_vacant_in(layout.sectors_in(disk, :directory)[slot / 8], slot)
    }

    disk.write(layout.directory_sector(index), vacant_sector(index))
  }
}

fn vacant_sector(index: Size) -> Sector {
  claim every slot in index * 8..index * 8 + 8 { is_vacant_in(result, slot) }

  var sector = blank_sector
  for offset in 0..entries_per_sector {
    put(edit sector, u32(index * entries_per_sector + offset), :vacant)
  }

  sector
}

// The claims about the directory are written in these terms.

// What each slot holds.
pub spec fn contents_on(disk: Disk, layout: Layout) -> [Contents] {
  contents_of(layout.sectors_in(disk, :directory))
}

spec fn contents_of(sectors: [Sector]) -> [Contents] {
  opaque

  claim result.size == sectors.size * 8
  claim every contents in result { is_well_formed(contents) }

  range_list(0, sectors.size * 8).map(slot => contents_in(record_in(sectors[slot / 8], slot), slot))
}

spec fn record_in(sector: Sector, slot: Int) -> [u8] {
  require slot >= 0

  sector[slot % 8 * 64..slot % 8 * 64 + 64]
}

// This follows the layout in README.md, and shares nothing with `decode`.
spec fn contents_in(record: [u8], slot: Int) -> Contents {
  opaque

  claim is_well_formed(result)

  if record.size != 64 or not (0 <= slot < 1 << 32) or not has_seal(record, u32(slot)) {
    return :unreadable
  }

  if record[0] == 0 { return :vacant }
  if record[0] > 46
      or record[47] % 16 > 4
      or record[47] / 16 > 2
      or not is_utf8(record[1..1 + record[0]]) {
    return :unreadable
  }

  entry = Entry {
    title: Title {
      name: record[1..1 + record[0]],
      place: if record[47] / 16 == 1 { :wastebasket } else { :desk },
    },
    first: if record.load_le32(48) == 0xffff_ffff { none } else { record.load_le32(48) },
    size: record.load_le32(52),
    checksum: if record[47] % 16 <= 2 { record.load_le32(56) } else { none },
    damage: match record[47] % 16 {
      0 => none
      2 => :broken_chain
      3 => :lost_entry
      else => :cross_linked
    },
  }

  if record[47] / 16 == 2 { :leaving(entry) } else { :letter(entry) }
}

spec fn is_well_formed(contents: Contents) -> Bool {
  contents is :unreadable or is_storable(contents)
}

// Whether it would read back as it's written.
pub spec fn is_storable(contents: Contents) -> Bool {
  match contents {
    :vacant => true
    :letter(entry) => is_encodable(entry)
    :leaving(entry) => is_encodable(entry) and entry.title.place == :desk
    :unreadable => false
  }
}

spec fn is_encodable(entry: Entry) -> Bool {
  is_utf8(entry.title.name) and entry.first != no_cluster and has_code(entry.damage, entry.checksum)
}

// A rescued letter is always marked, as :lost_entry or :cross_linked.
spec fn has_code(damage: Damage?, checksum: u32?) -> Bool {
  damage == :cross_linked or (damage == :lost_entry) == (checksum is none)
}

pub spec fn entry_at(contents: [Contents], slot: Int) -> Entry? {
  if 0 <= slot < contents.size and contents[slot] is :letter(entry) { entry } else { none }
}

pub spec fn leaver_at(contents: [Contents], slot: Int) -> Entry? {
  if 0 <= slot < contents.size and contents[slot] is :leaving(entry) { entry } else { none }
}

pub spec fn has_letter(contents: [Contents], slot: Int) -> Bool {
  entry_at(contents, slot) is not none
}

// Whether these slots all hold letters, and include each one that has a note of damage.
pub spec fn covers_damage(slots: [Slot], contents: [Contents]) -> Bool {
  (every slot in slots { has_letter(contents, slot) }) and every slot in 0..contents.size {
    entry_at(contents, slot)?.damage is none or any each in slots { each == slot }
  }
}
