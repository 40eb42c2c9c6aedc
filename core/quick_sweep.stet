// The sweep of a disk whose first table is sound and whose letters all have whole chains, which is
// how every ejection leaves one. It reads the links where they lie. If a chain is anything but
// whole, it gives up before it has written anything, and the general sweep takes over.
//
// A chain that ends after the right number of links can't have looped, and one whose links all name
// its letter can't share a cluster with another such chain. So there are no cross-links to look
// for.
import ./directory
import ./disk { Disk, Sector }
import ./fat { link_size, nothing }
import ./layout { Cluster, ClusterCount, Layout, Slot, clusters_for, links_per_sector }
import ./seal { is_sector_sealed, seal_sector, sector_seal_at }

// Chains of one length are walked side by side, this many at a time, so that no step waits for the
// one before it. Those that are longer than `longest_grouped` are walked alone.
const group_size = 32
const longest_grouped = 32

const free_link = ~u64(0)

pub data Found {
  // The clusters that no letter holds, highest first.
  free: List<Cluster> = [],
  // How many of those are marked as in use.
  lost_count: Size = 0,
  // The letters that an earlier mount found damaged.
  damaged: List<Slot> = [],
  // The sectors that have to change in one table or both, with what they should hold, in order.
  stale: List<(Size, Sector)> = [],
}

pub fn Found.stale_at(self, at: Size) -> (Size, Sector) { @stale[at] }

pub fn sweep(disk: Disk, layout: Layout, slots: [Slot]) -> Found? {
  table = disk.sectors[layout.table_sector(:first, 0)..][..layout.table_size()]
  twin = disk.sectors[layout.table_sector(:second, 0)..][..layout.table_size()]
  for index, sector in table {
    table.prefetch(index + 2)
    if not is_sector_sealed(sector, u32(index)) { return none }
  }

  // `marks` has a bit for each link that's on a letter's chain.
  var found = Found {}, marks = List.filled(table.size, u64(0))
  var unheld = layout.cluster_count, groups = List<Group>()
  for at, slot in slots {
    if slots.get(at + 32) is some(later) { directory.prefetch(disk, layout, later) }
    entry = directory.load(disk, layout, slot)
    if entry.damage is not none { found.damaged.push(slot) }
    length = clusters_for(entry.size)

    // Counting the clusters off keeps the walks linear, whatever sizes the entries give.
    if length > unheld or (length == 0) != (entry.first is none) { return none }
    unheld -= length
    first = entry.first else continue

    // There's no group for a length of 0, so that one takes each long chain by itself.
    is_long = length > longest_grouped
    number = if is_long { 0 } else { length }
    if number >= groups.size { groups.grow_to(number + 1, Group {}) }
    edit group = groups[number]
    group.add(slot, first)
    if is_long or group.count == group_size {
      if not group.walk(length, table, layout.cluster_count, edit marks) { return none }
    }
  }

  for length, edit group in groups {
    if not group.walk(length, table, layout.cluster_count, edit marks) { return none }
  }

  found.free.reserve_exact(unheld)
  collect(table, twin, layout.cluster_count, marks, edit found)
  found
}

// For each chain, the last link that was read: its owner in the low half, and the next cluster in
// the high.
type Group { links: [u64; group_size] = [0; group_size], count: Int = 0 }
  where 0 <= count <= group_size

fn Group.add(edit self, owner: Slot, first: Cluster) {
  @links[@count] = u64(first) << 32 | u64(owner)
  @count += 1
}

// Marks the links of the group's chains, and empties it. Returns whether they were all whole.
simd fn Group.walk(
  edit self,
  length: Size,
  table: [Sector],
  cluster_count: ClusterCount,
  edit marks: [u64],
) -> Bool {
  require cluster_count <= table.size * links_per_sector, marks.size == table.size

  count = replace(edit @count, 0)
  var changes: u64 = 0
  for _ in 0..length {
    for edit link in @links[..count] {
      cluster = Int(link >> 32)
      if cluster >= cluster_count { return false }

      // A sector has 64 places for its 63 links, so each one before this adds 1 to the place.
      index = table_index(cluster)
      place = (cluster + index) & 63
      marks[index] |= u64(1) << place
      next = table[index].load_le64(place * link_size)
      changes |= link ^ next
      link = next
    }
  }

  u32.wrap(changes) == 0 and @links[..count].all(link => link >> 32 == nothing)
}

// The compiler's own division takes a slower multiplication, as it allows for any number.
inline fn table_index(cluster: Int) -> Size {
  require 0 <= cluster < 1 << 22

  claim result == cluster / links_per_sector

  (cluster * 0x208_2083) >> 31
}

// Goes through both tables for the free clusters, and for the sectors that need repair.
simd fn collect(
  table: [Sector],
  twin: [Sector],
  cluster_count: Size,
  marks: [u64],
  edit found: Found,
) {
  for index, sector in reverse table {
    twin.prefetch(index - 2)
    first = index * links_per_sector
    link_count = min(cluster_count - first, links_per_sector)
    unmarked = ~marks[index] & ((u64(1) << link_count) - 1)

    var rest = unmarked, stray: u64 = 0
    while rest != 0 {
      place = rest.bit_width() - 1
      found.free.push(u32(first + place))
      stray |= ~sector.load_le64(place * link_size)
      rest ^= u64(1) << place
    }

    for byte in sector[link_count * link_size..sector_seal_at] { stray |= byte }
    var difference: u8 = 0
    for at in 0..sector.size { difference |= sector[at] ^ twin[index][at] }
    if stray != 0 or difference != 0 { found.note_stale(index, sector, link_count, unmarked) }
  }

  found.stale.reverse()
}

fn Found.note_stale(edit self, index: Size, sector: Sector, link_count: Size, unmarked: u64) {
  var mended = copy sector
  for place in 0..link_count {
    if unmarked >> place & 1 == 1 {
      @lost_count += Int(sector.load_le32(place * link_size) != nothing)
      mended.store_le64(place * link_size, free_link)
    }
  }

  mended[link_count * link_size..].fill(0)
  seal_sector(edit mended, u32(index))
  @stale.push((index, mended))
}
