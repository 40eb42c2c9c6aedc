// The allocation table as it's stored. It has a link for each cluster, and the disk has two copies.
//
// A sector holds 63 links of eight bytes: the owner's slot, and then the next cluster. Each sector
// has a checksum of its own, so a save only rewrites the sectors whose links it changes.

part proofs/fat

import ./disk { Disk, Sector, blank_sector }
import ./layout { Cluster, Layout, Slot, Twin, links_per_sector }
import ./problem { Problem }
import ./seal { is_sector_sealed, is_sound_sector, seal_sector }

pub const link_size = 8

// As an owner this marks a free cluster, and as the next cluster it marks the end of a chain.
pub const nothing: u32 = 0xffff_ffff

// A cluster that's in use. It names its owner so that, if two chains ever run together, the sweep
// can tell whose text is really there. A free cluster's link is none.
pub data Link { owner: Slot, next: Cluster? }

// What the sector at some index of both tables should hold.
pub type Repair = (Size, Sector)

// Returns the sector at this index of a table.
pub fn encode_sector(links: [Link?], index: Size) -> Sector {
  require index * links_per_sector <= links.size <= 1 << 32

  claim never panics
  claim terminates
  claim if are_storable(links) { encodes(result, index, links) }

  encode_links(links[index * links_per_sector..].first_items(links_per_sector), index)
}

fn encode_links(links: [Link?], index: Size) -> Sector {
  require links.size <= links_per_sector, index < 1 << 32

  claim never panics
  claim terminates
  claim is_sound_sector(result, u32(index))
  claim if are_storable(links) {
    every place, link in links { link_of(word_in(result, place)) == link }
  }

  var sector = blank_sector
  for offset, link in links {
    invariant if are_storable(links) {
      every place in 0..offset { link_of(word_in(sector, place)) == links[place] }
    }

    spec earlier = sector
    sector.store_le32(offset * link_size, link?.owner else nothing)
    sector.store_le32(offset * link_size + 4, link?.next else nothing)
    proof one_word_changes(earlier, sector, offset)
  }

  seal_sector(edit sector, u32(index))
  sector
}

// Fills in the links that the sector at this index of a table holds.
fn decode_sector(sector: Sector, index: Size, edit links: [Link?]) {
  claim every cluster in 0..links.size {
    links[cluster]
      == if cluster / 63 == index {
        link_of(word_in(sector, cluster % 63))
      } else {
        (old links)[cluster]
      }
  }

  first = index * links_per_sector
  for cluster in first..min(first + links_per_sector, links.size) {
    owner = sector.load_le32((cluster - first) * link_size)
    next = sector.load_le32((cluster - first) * link_size + 4)
    links[cluster] = if owner == nothing {
      none
    } else {
      Link { owner, next: if next == nothing { none } else { next } }
    }
  }
}

fn is_sector_sound(disk: Disk, layout: Layout, twin: Twin, index: Size) -> Bool {
  require index < layout.table_size()

  proved require layout.fits(disk)
  claim never panics
  claim if layout.fits(disk) {
    result == is_sound_sector(table_on(disk, layout, twin)[index], u32(index))
  }

  is_sector_sealed(disk.sectors[layout.table_sector(twin, index)], u32(index))
}

fn is_sound(disk: Disk, layout: Layout, twin: Twin) -> Bool {
  proved require layout.fits(disk)
  claim if layout.fits(disk) { result == is_sound_table(table_on(disk, layout, twin)) }

  for index in 0..layout.table_size() {
    if not is_sector_sound(disk, layout, twin, index) { return false }
  }

  true
}

// The table that a mount went by. If neither was sound, it was pieced together from both.
pub type TableChoice = first | second | pieced_together

// The order in which the tables are trusted, and in which they're repaired.
table trust_order(choice: TableChoice) -> [Twin; 2] {
  :first or :pieced_together => [:first, :second]
  :second                    => [:second, :first]
}

pub fn choose(disk: Disk, layout: Layout) -> TableChoice {
  proved require layout.fits(disk)
  claim result == choice_for(disk, layout)

  if is_sound(disk, layout, :first) { return :first }
  if is_sound(disk, layout, :second) { :second } else { :pieced_together }
}

// Reads the links. Those of a sector that's unsound in both tables are lost, and come back as free.
pub fn load(disk: Disk, layout: Layout, choice: TableChoice) -> List<Link?> {
  spec trusted = trusted_links(disk, layout)

  proved require layout.fits(disk), choice == choice_for(disk, layout)
  claim result == trusted

  var links = List<Link?>.filled(layout.cluster_count, none)
  for index in 0..layout.table_size() {
    invariant every cluster, link in links {
      link == if cluster < index * 63 { trusted[cluster] } else { none }
    }

    [favorite, other] = trust_order(choice)
    if is_sector_sound(disk, layout, favorite, index) {
      decode_sector(disk.sectors[layout.table_sector(favorite, index)], index, edit links)
    } else if is_sector_sound(disk, layout, other, index) {
      decode_sector(disk.sectors[layout.table_sector(other, index)], index, edit links)
    }
  }

  links
}

// Makes both tables hold these links, writing only the sectors that differ.
pub fn repair(edit disk: Disk, layout: Layout, choice: TableChoice, links: [Link?]) fails Problem {
  proved require layout.fits(disk), links.size == layout.cluster_count, are_storable(links)
  claim fails or disk.is_still_in(old disk)
  claim moves_toward(links, layout, old disk, disk)
  claim if succeeds {
    tables_hold(links, disk, layout)
  } else {
    fails :ejected and disk.is_ejected()
  }

  var stale = List<Size>()
  for index in 0..layout.table_size() {
    invariant every at in 0..stale.size {
      stale[at] < index and every earlier in 0..at { stale[earlier] < stale[at] }
    }

    invariant every done in 0..index {
      needs_no_repair(disk, layout, done, links) or any each in stale { each == done }
    }

    sector = encode_sector(links, index)
    if disk.sectors[layout.table_sector(:first, index)] != sector
        or disk.sectors[layout.table_sector(:second, index)] != sector {
      stale.push(index)
    }
  }

  spec repairs = stale.map(index => (index, encode_sector(links, index)))

  apply_repairs(
    edit disk,
    layout,
    choice,
    proof_only(links),
    proof_only(repairs),
    stale.size,
    at => (stale[at], encode_sector(links, stale[at])),
  )
}

// Makes every cluster free in both tables.
pub fn clear(edit disk: Disk, layout: Layout) fails Problem {
  spec all_free = range_list(0, layout.cluster_count).map(_ => no_link)

  proved require layout.fits(disk)
  claim fails or disk.is_still_in(old disk)
  claim layout.changes_only_tables(old disk, disk)
  claim if succeeds {
    tables_hold(all_free, disk, layout)
  } else {
    fails :ejected and disk.is_ejected()
  }

  free_links = List<Link?>.filled(min(layout.cluster_count, links_per_sector), none)
  spec repairs = range_list(0, layout.table_size())
    .map(index => (Size(index), free_sector(free_links, layout, index)))

  apply_repairs(
    edit disk,
    layout,
    :first,
    proof_only(all_free),
    proof_only(repairs),
    layout.table_size(),
    index => (index, free_sector(free_links, layout, index)),
  )
}

fn free_sector(free_links: [Link?], layout: Layout, index: Size) -> Sector {
  require index < layout.table_size(), free_links.size <= links_per_sector

  claim never panics
  claim terminates

  encode_links(free_links.first_items(layout.cluster_count - index * links_per_sector), index)
}

// Makes both tables hold `links`, by way of `count` repairs, writing only the sectors that differ.
// `wanted` gives each sector with its index, in order.
pub fn apply_repairs(
  edit disk: Disk,
  layout: Layout,
  choice: TableChoice,
  links: ProofOnly<List<Link?>>,
  repairs: ProofOnly<List<Repair>>,
  count: Size,
  wanted: fn(Size) -> Repair,
) fails Problem {
  proved require layout.fits(disk), links.size == layout.cluster_count
  proved require count == repairs.size, every at in 0..count { wanted(at) == repairs[at] }
  proved require are_repairs(
    repairs,
    table_on(disk, layout, :first),
    table_on(disk, layout, :second),
    links,
  )
  claim fails or disk.is_still_in(old disk)
  claim moves_toward(links, layout, old disk, disk) by {
    some_repairs_move_toward(links, repairs, layout, old disk, disk)
  }

  claim if succeeds {
    tables_hold(links, disk, layout)
  } else {
    fails :ejected and disk.is_ejected()
  }

  [favorite, other] = trust_order(choice)
  apply_to_twin(edit disk, layout, favorite, repairs, count, wanted)
  apply_to_twin(edit disk, layout, other, repairs, count, wanted)
  proof all_repairs_make_tables_hold(links, repairs, layout, old disk, disk)
}

inline fn apply_to_twin(
  edit disk: Disk,
  layout: Layout,
  twin: Twin,
  repairs: ProofOnly<List<Repair>>,
  count: Size,
  wanted: fn(Size) -> Repair,
) fails Problem {
  spec was = table_on(old disk, layout, twin)

  proved require layout.fits(disk), are_in_order(repairs, layout.table_size())
  proved require count == repairs.size, every at in 0..count { wanted(at) == repairs[at] }
  claim fails or disk.is_still_in(old disk)
  claim layout.changes_only(old disk, disk, :table(twin))
    and has_only(repairs, was, table_on(disk, layout, twin))
  claim if succeeds {
    have_had(2, 0, repairs, table_on(disk, layout, twin))
  } else {
    fails :ejected and disk.is_ejected()
  }

  // The unsound sectors go last. Otherwise an ejection could leave a table that was rejected
  // looking sound, and the next mount would trust what's still wrong in it.
  for pass in 0..2 {
    invariant layout.changes_only(old disk, disk, :table(twin))
      and has_only(repairs, was, table_on(disk, layout, twin))
    invariant have_had(pass, 0, repairs, table_on(disk, layout, twin))

    for at in 0..count {
      invariant layout.changes_only(old disk, disk, :table(twin))
        and has_only(repairs, was, table_on(disk, layout, twin))
      invariant have_had(pass, at, repairs, table_on(disk, layout, twin))

      spec earlier = table_on(disk, layout, twin)
      (index, sector) = wanted(at)
      prove (index, sector) == repairs[at] and index < layout.table_size()
      if disk.sectors[layout.table_sector(twin, index)] != sector
          and is_sector_sound(disk, layout, twin, index) == (pass == 0) {
        write_sector(edit disk, layout, twin, index, sector)
      }

      proof one_repair_is_tried(repairs, was, earlier, table_on(disk, layout, twin), pass, at)
    }
  }
}

fn write_sector(edit disk: Disk, layout: Layout, twin: Twin, index: Size, sector: Sector)
    fails Problem {
  proved require layout.fits(disk), index < layout.table_size()
  claim fails or disk.is_still_in(old disk)
  claim layout.changes_only(old disk, disk, :table(twin))
  claim if succeeds {
    table_on(disk, layout, twin) == table_on(old disk, layout, twin).with_item_at(index, sector)
  } else {
    fails :ejected and disk.is_ejected() and disk.sectors == old disk.sectors
  }

  disk.write(layout.table_sector(twin, index), sector)
}

// The claims about the tables are written in these terms.

pub spec fn table_on(disk: Disk, layout: Layout, twin: Twin) -> [Sector] {
  layout.sectors_in(disk, :table(twin))
}

// Each cluster's link in the first table, which is the one that a mounted drive reads.
pub spec fn links_on(disk: Disk, layout: Layout) -> [Link?] {
  links_of(table_on(disk, layout, :first), layout.cluster_count)
}

pub spec fn choice_for(disk: Disk, layout: Layout) -> TableChoice {
  if is_sound_table(table_on(disk, layout, :first)) { return :first }
  if is_sound_table(table_on(disk, layout, :second)) { :second } else { :pieced_together }
}

// The links that a mount goes by.
pub spec fn trusted_links(disk: Disk, layout: Layout) -> [Link?] {
  claim result.size == layout.cluster_count

  (first, second) = (table_on(disk, layout, :first), table_on(disk, layout, :second))
  match choice_for(disk, layout) {
    :first => links_of(first, layout.cluster_count)
    :second => links_of(second, layout.cluster_count)
    :pieced_together =>
      range_list(0, layout.cluster_count).map(cluster => first_sound_link(first, second, cluster))
  }
}

spec fn first_sound_link(first: [Sector], second: [Sector], cluster: Int) -> Link? {
  index = cluster / 63
  if cluster < 0 or index >= min(first.size, second.size) { return none }
  if is_sound_sector(first[index], u32.wrap(index)) { return link_of(word_at(first, cluster)) }
  if is_sound_sector(second[index], u32.wrap(index)) {
    link_of(word_at(second, cluster))
  } else {
    none
  }
}

pub spec fn links_of(table: [Sector], count: Int) -> [Link?] {
  opaque

  require 0 <= count <= table.size * 63
  claim result.size == count
  claim every cluster in 0..count { result[cluster] == link_of(word_at(table, cluster)) }

  range_list(0, count).map(cluster => link_of(word_at(table, cluster)))
}

pub spec fn word_at(table: [Sector], cluster: Int) -> u64 {
  require 0 <= cluster < table.size * 63

  word_in(table[cluster / 63], cluster % 63)
}

pub spec fn word_in(sector: Sector, place: Int) -> u64 {
  opaque

  require 0 <= place < 63

  sector.load_le64(place * 8)
}

pub spec fn link_of(word: u64) -> Link? {
  (owner, next) = (u32.wrap(word), u32(word >> 32))
  if owner == nothing { return none }
  Link { owner, next: if next == nothing { none } else { next } }
}

pub spec fn is_sound_table(table: [Sector]) -> Bool {
  every index in 0..table.size { is_sound_sector(table[index], u32.wrap(index)) }
}

pub spec fn tables_agree(disk: Disk, layout: Layout) -> Bool {
  table_on(disk, layout, :first) == table_on(disk, layout, :second)
}

// Whether both tables are sound, are the same byte for byte, and have just these links.
pub spec fn tables_hold(links: [Link?], disk: Disk, layout: Layout) -> Bool {
  is_sound_table(table_on(disk, layout, :first))
    and tables_agree(disk, layout)
    and links_on(disk, layout) == links
}

// Whether only the tables have changed, a sound first table is still sound, and each link in it is
// either as it was or as it's meant to be.
pub spec fn moves_toward(links: [Link?], layout: Layout, earlier: Disk, later: Disk) -> Bool {
  layout.changes_only_tables(earlier, later)
    and (is_sound_table(table_on(later, layout, :first))
      or not is_sound_table(table_on(earlier, layout, :first)))
    and links.size == layout.cluster_count
    and every cluster, link in links_on(later, layout) {
      link == links[cluster] or link == links_on(earlier, layout)[cluster]
    }
}

// Whether the sector is sound at this index of a table, and has its share of the links.
pub spec fn encodes(sector: Sector, index: Int, links: [Link?]) -> Bool {
  opaque
  is_sound_sector(sector, u32.wrap(index)) and every cluster in 0..links.size {
    cluster / 63 != index or link_of(word_in(sector, cluster % 63)) == links[cluster]
  }
}

// Whether the sectors at this index of the tables need no repair.
pub spec fn needs_no_repair(disk: Disk, layout: Layout, index: Int, links: [Link?]) -> Bool {
  require 0 <= index < layout.table_size()

  sector = table_on(disk, layout, :first)[index]
  sector == table_on(disk, layout, :second)[index] and encodes(sector, index, links)
}

// Whether no link has the number that's stored to mean none.
pub spec fn are_storable(links: [Link?]) -> Bool {
  every link in links { link?.owner != nothing and link?.next != nothing }
}

// Whether, with these sectors put in, both tables would be sound, be the same, and have these
// links.
pub spec fn are_repairs(
  repairs: [Repair],
  table: [Sector],
  twin: [Sector],
  links: [Link?],
) -> Bool {
  opaque

  claim if result { are_in_order(repairs, table.size) }

  twin.size == table.size
    and are_in_order(repairs, table.size)
    and (every (index, sector) in repairs { encodes(sector, index, links) })
    and every index, sector in table {
      (sector == twin[index] and encodes(sector, index, links))
        or any at in 0..repairs.size { repairs[at].0 == index }
    }
}

spec fn are_in_order(repairs: [Repair], table_size: Int) -> Bool {
  opaque
  every at, (index, _) in repairs {
    index < table_size and every earlier in 0..at { repairs[earlier].0 < index }
  }
}
