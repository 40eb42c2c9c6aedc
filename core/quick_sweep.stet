// The sweep of a disk whose first table is sound and whose letters all have whole chains, which is
// how every ejection leaves one. It reads the links where they lie. If a chain is anything but
// whole, it gives up before it has written anything, and the general sweep takes over.
//
// A chain that ends after the right number of links can't have looped, and one whose links all name
// its letter can't share a cluster with another such chain. So there are no cross-links to look
// for.
import masks
import ./directory
import ./disk { Disk, Sector }
import ./fat { link_size, nothing }
import ./layout { Cluster, Layout, Slot, clusters_for, links_per_sector }
import ./seal { is_sector_sealed, seal_sector, sector_seal_at }

// This many chains are walked side by side, so that no step waits for the one before it.
const batch_size = 256

// A table sector has room for 64 links, and its last place holds zeros and the checksum.
const places = 64
const free_link = ~u64(0)

// For each table sector, a 1 for each link that's on a letter's chain.
type Marks = List<[u8; places]>

pub data Found {
  // The clusters that no letter holds, highest first.
  free: List<Cluster> = [],
  // How many of those are marked as in use.
  lost_count: Size = 0,
  // The letters that an earlier mount found damaged.
  damaged: List<Slot> = [],
  // The sectors that have to change in one table or both, with what they should hold, in order.
  stale: List<(Size, Sector)> = [],
}

pub fn sweep(disk: Disk, layout: Layout, slots: [Slot]) -> Found? {
  table = disk.sectors[layout.table_sector(:first, 0)..][..layout.table_size()]
  twin = disk.sectors[layout.table_sector(:second, 0)..][..layout.table_size()]
  for index, sector in table {
    table.prefetch(index + 2)
    if not is_sector_sealed(sector, u32(index)) { return none }
  }

  var found = Found {}, marks = Marks.filled(table.size, [0; places])
  var unheld = layout.cluster_count
  for batch in slots.chunks(batch_size) {
    var walkers = Walkers {}
    for at, slot in batch {
      if batch.get(at + 16) is some(later) { directory.prefetch(disk, layout, later) }
      entry = directory.load(disk, layout, slot)
      if entry.damage is not none { found.damaged.push(slot) }
      length = clusters_for(entry.size)

      // Counting the clusters off keeps the walks linear, whatever sizes the entries give.
      if length > unheld or (length == 0) != (entry.first is none) { return none }
      unheld -= length
      if entry.first is some(first) { walkers.add(slot, first, length) }
    }

    if not walk(table, layout.cluster_count, edit walkers, edit marks) { return none }
  }

  found.free.reserve_exact(unheld)
  collect(table, twin, layout.cluster_count, marks, edit found)
  found
}

// A walker's link is the last that it read, with the owner in the low half and the next cluster in
// the high.
type Walkers {
  links: [u64; batch_size] = [0; batch_size],
  steps_left: [u32; batch_size] = [0; batch_size],
  count: Int = 0,
} where 0 <= count <= batch_size

fn Walkers.add(edit self, owner: Slot, first: Cluster, length: Size) {
  @links[@count] = u64(first) << 32 | u64(owner)
  @steps_left[@count] = u32(length)
  @count += 1
}

// Walks each chain to its end and marks its links. Returns false if one isn't whole.
simd fn walk(
  table: [Sector],
  cluster_count: Size,
  edit walkers: Walkers,
  edit marks: [[u8; places]],
) -> Bool {
  require cluster_count <= table.size * links_per_sector, marks.size == table.size

  var count = walkers.count
  while count > 0 {
    var going_on = 0
    for at in 0..count {
      previous = walkers.links[at]
      cluster = u32(previous >> 32)
      if cluster >= cluster_count { return false }
      index = cluster / links_per_sector
      place = Int(cluster +% index) % places
      link = table[index].load_le64(place * link_size)
      marks[index][place] = 1

      steps_left = walkers.steps_left[at] - 1
      if u32.wrap(link) != u32.wrap(previous) or (steps_left == 0) != (link >> 32 == nothing) {
        return false
      }

      walkers.links[going_on] = link
      walkers.steps_left[going_on] = steps_left
      going_on += Int(steps_left != 0)
    }

    count = going_on
  }

  true
}

// Goes through both tables for the free clusters, and for the sectors that need repair.
simd fn collect(
  table: [Sector],
  twin: [Sector],
  cluster_count: Size,
  marks: [[u8; places]],
  edit found: Found,
) {
  for index, sector in reverse table {
    twin.prefetch(index - 2)
    first = index * links_per_sector
    link_count = min(cluster_count - first, links_per_sector)
    unmarked = masks.bitmask_x64(place => marks[index][place] == 0) & ((u64(1) << link_count) - 1)

    var rest = unmarked, stray: u64 = 0
    while rest != 0 {
      place = rest.bit_width() - 1
      found.free.push(u32(first + place))
      stray |= ~sector.load_le64(place * link_size)
      rest ^= u64(1) << place
    }

    for byte in sector[link_count * link_size..sector_seal_at] { stray |= byte }
    var difference: u8 = 0
    for at in 0..sector.size { difference |= sector[at] ^ twin[index][at] }
    if stray != 0 or difference != 0 { found.note_stale(index, sector, link_count, unmarked) }
  }

  found.stale.reverse()
}

fn Found.note_stale(edit self, index: Size, sector: Sector, link_count: Size, unmarked: u64) {
  var mended = copy sector
  for place in 0..link_count {
    if unmarked >> place & 1 == 1 {
      @lost_count += Int(sector.load_le32(place * link_size) != nothing)
      mended.store_le64(place * link_size, free_link)
    }
  }

  mended[link_count * link_size..].fill(0)
  seal_sector(edit mended, u32(index))
  @stale.push((index, mended))
}
