// The allocation table as it's stored. It has a link for each cluster, and the disk has two copies.
//
// A sector holds 63 links of eight bytes: the owner's slot, and then the next cluster. Each sector
// has a checksum of its own, so a save only rewrites the sectors whose links it changes.

part proofs/fat

import ./disk { Disk, Sector, blank_sector }
import ./layout { Cluster, Layout, Slot, Twin, links_per_sector }
import ./seal { is_sector_sealed, is_sound_sector, seal_sector }

pub const link_size = 8

// As an owner this marks a free cluster, and as the next cluster it marks the end of a chain.
pub const nothing: u32 = 0xffff_ffff

// A cluster that's in use. It names its owner so that, if two chains ever run together, the sweep
// can tell whose text is really there. A free cluster's link is none.
pub data Link { owner: Slot, next: Cluster? }

// Returns the sector at this index of a table.
pub fn encode_sector(links: [Link?], index: Size) -> Sector {
  encode_links(links[index * links_per_sector..].first_items(links_per_sector), index)
}

fn encode_links(links: [Link?], index: Size) -> Sector {
  var sector = blank_sector
  for offset, link in links {
    sector.store_le32(offset * link_size, link?.owner else nothing)
    sector.store_le32(offset * link_size + 4, link?.next else nothing)
  }

  seal_sector(edit sector, u32(index))
  sector
}

// Fills in the links that the sector at this index of a table holds.
fn decode_sector(sector: Sector, index: Size, edit links: [Link?]) {
  first = index * links_per_sector
  for cluster in first..min(first + links_per_sector, links.size) {
    owner = sector.load_le32((cluster - first) * link_size)
    next = sector.load_le32((cluster - first) * link_size + 4)
    links[cluster] = if owner == nothing {
      none
    } else {
      Link { owner, next: if next == nothing { none } else { next } }
    }
  }
}

fn is_sector_sound(disk: Disk, layout: Layout, twin: Twin, index: Size) -> Bool {
  is_sector_sealed(disk.sectors[layout.table_sector(twin, index)], u32(index))
}

fn is_sound(disk: Disk, layout: Layout, twin: Twin) -> Bool {
  for index in 0..layout.table_size() {
    if not is_sector_sound(disk, layout, twin, index) { return false }
  }

  true
}

// The table that a mount went by. If neither was sound, it was pieced together from both.
pub type TableChoice = first | second | pieced_together

// The order in which the tables are trusted, and in which they're repaired.
table trust_order(choice: TableChoice) -> [Twin; 2] {
  :first or :pieced_together => [:first, :second]
  :second                    => [:second, :first]
}

pub fn choose(disk: Disk, layout: Layout) -> TableChoice {
  if is_sound(disk, layout, :first) { return :first }
  if is_sound(disk, layout, :second) { :second } else { :pieced_together }
}

// Reads the links. Those of a sector that's unsound in both tables are lost, and come back as free.
pub fn load(disk: Disk, layout: Layout, choice: TableChoice) -> List<Link?> {
  var links = List<Link?>.filled(layout.cluster_count, none)
  for index in 0..layout.table_size() {
    for twin in trust_order(choice) {
      if is_sector_sound(disk, layout, twin, index) {
        decode_sector(disk.sectors[layout.table_sector(twin, index)], index, edit links)
        break
      }
    }
  }

  links
}

// Makes both tables hold these links, writing only the sectors that differ.
pub fn repair(edit disk: Disk, layout: Layout, choice: TableChoice, links: [Link?]) {
  var stale = List<Size>()
  for index in 0..layout.table_size() {
    sector = encode_sector(links, index)
    if Twin.all.any(twin => disk.sectors[layout.table_sector(twin, index)] != sector) {
      stale.push(index)
    }
  }

  restore(edit disk, layout, choice, stale.size, at => (stale[at], encode_sector(links, stale[at])))
}

// Makes every cluster free in both tables.
pub fn clear(edit disk: Disk, layout: Layout) {
  free_links = List<Link?>.filled(min(layout.cluster_count, links_per_sector), none)
  restore(edit disk, layout, :first, layout.table_size(), index => {
    (
      index,
      encode_links(free_links.first_items(layout.cluster_count - index * links_per_sector), index),
    )
  })
}

// Makes both tables hold `count` sectors, writing only those that differ. `wanted` gives each with
// its index, in order.
pub fn restore(
  edit disk: Disk,
  layout: Layout,
  choice: TableChoice,
  count: Size,
  wanted: fn(Size) -> (Size, Sector),
) {
  for twin in trust_order(choice) {
    // The unsound sectors go last. Otherwise an ejection could leave a table that was rejected
    // looking sound, and the next mount would trust what's still wrong in it.
    for is_sound_pass in [true, false] {
      for at in 0..count {
        (index, sector) = wanted(at)
        number = layout.table_sector(twin, index)
        if disk.sectors[number] != sector
            and is_sector_sound(disk, layout, twin, index) == is_sound_pass {
          disk.write(number, sector)
        }
      }
    }
  }
}

// The claims about the tables are written in these terms.

pub spec fn table_on(disk: Disk, layout: Layout, twin: Twin) -> [Sector] {
  layout.sectors_in(disk, :table(twin))
}

// Each cluster's link in the first table, which is the one that a mounted drive reads.
pub spec fn links_on(disk: Disk, layout: Layout) -> [Link?] {
  links_of(table_on(disk, layout, :first), layout.cluster_count)
}

pub spec fn links_of(table: [Sector], count: Int) -> [Link?] {
  opaque

  require 0 <= count <= table.size * 63
  claim result.size == count
  claim every cluster in 0..count { result[cluster] == link_of(word_at(table, cluster)) }

  range_list(0, count).map(cluster => link_of(word_at(table, cluster)))
}

pub spec fn word_at(table: [Sector], cluster: Int) -> u64 {
  require 0 <= cluster < table.size * 63

  word_in(table[cluster / 63], cluster % 63)
}

pub spec fn word_in(sector: Sector, place: Int) -> u64 {
  opaque

  require 0 <= place < 63

  sector.load_le64(place * 8)
}

pub spec fn link_of(word: u64) -> Link? {
  (owner, next) = (u32.wrap(word), u32(word >> 32))
  if owner == nothing { return none }
  Link { owner, next: if next == nothing { none } else { next } }
}

pub spec fn is_sound_table(table: [Sector]) -> Bool {
  every index in 0..table.size { is_sound_sector(table[index], u32.wrap(index)) }
}

pub spec fn tables_agree(disk: Disk, layout: Layout) -> Bool {
  table_on(disk, layout, :first) == table_on(disk, layout, :second)
}
