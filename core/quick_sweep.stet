// The sweep of a disk whose first table is sound and whose letters all have whole chains, which is
// how every ejection leaves one. It reads the links where they lie. If a chain is anything but
// whole, it gives up before it has written anything, and the general sweep takes over.
//
// A chain that ends after the right number of links can't have looped, and one whose links all name
// its letter can't share a cluster with another such chain. So there are no cross-links to look
// for.
part proofs/quick_sweep

import ./chains { are_distinct, chain_from, is_chain, is_free_list, is_on }
import ./directory { covers_damage, entry_at, has_letter }
import ./disk { Disk, Sector }
import ./fat {
  Link, Repair, are_repairs, encodes, is_sound_table, link_of, link_size, links_of, nothing,
  table_on, word_at, word_in,
}
import ./layout { Cluster, ClusterCount, Layout, Slot, clusters_for, links_per_sector }
import ./rules { State, length_of, state_on }
import ./seal { is_sector_sealed, is_sound_sector, seal_sector, sector_seal_at }

// Chains of one length are walked side by side, this many at a time, so that no step waits for the
// one before it. Those that are longer than `longest_grouped` are walked alone.
const group_size = 32
const longest_grouped = 32

const free_link = ~u64(0)

pub data Found {
  // The clusters that no letter holds, highest first.
  free: List<Cluster> = [],
  // How many of those are marked as in use.
  lost_count: Size = 0,
  // The letters that an earlier mount found damaged.
  damaged: List<Slot> = [],
  // The sectors that have to change in one table or both, with what they should hold, in order.
  stale: List<Repair> = [],
}

pub fn Found.stale_at(self, at: Size) -> Repair { @stale[at] }

pub fn sweep(disk: Disk, layout: Layout, slots: [Slot]) -> Found? {
  spec state = state_on(disk, layout)

  proved require layout.fits(disk), are_letters(slots, state)
  claim never panics
  claim terminates

  claim if result is some(swept) { swept.is_right_for(disk, layout) }

  table = disk.sectors[layout.table_sector(:first, 0)..][..layout.table_size()]
  twin = disk.sectors[layout.table_sector(:second, 0)..][..layout.table_size()]
  prove table == table_on(disk, layout, :first) and twin == table_on(disk, layout, :second)
  for index, sector in table {
    table.prefetch(index + 2)
    if not is_sector_sealed(sector, u32(index)) { return none }
  }

  // `marks` has a bit for each link that's on a letter's chain.
  var found = Found {}, marks = List.filled(table.size, u64(0))
  var unheld = layout.cluster_count, groups = List<Group>()
  spec var steps = 0
  for at, slot in slots {
    invariant steps + steps_due(groups, 0) + unheld == layout.cluster_count
    invariant marks.size == table.size and 0 <= unheld <= layout.cluster_count
    invariant every done in 0..at {
      entry_at(state.contents, slots[done])?.damage is none or is_on(found.damaged, slots[done])
    }

    invariant are_in_hand(state, slots[..at], groups, marks) and are_held(state, marks)

    if slots.get(at + 32) is some(later) { directory.prefetch(disk, layout, later) }
    entry = directory.load(disk, layout, slot)
    if entry.damage is not none { found.damaged.push(slot) }
    length = clusters_for(entry.size)

    // Counting the clusters off keeps the walks linear, whatever sizes the entries give.
    if length > unheld or (length == 0) != (entry.first is none) { return none }
    unheld -= length
    proof empty_letter_is_checked(state, slots, at, groups, marks)
    first = entry.first else continue

    // There's no group for a length of 0, so that one takes each long chain by itself.
    is_long = length > longest_grouped
    number = if is_long { 0 } else { length }
    spec earlier_groups = groups
    spec earlier_marks = marks
    if number >= groups.size { groups.grow_to(number + 1, Group {}) }
    proof more_groups_change_nothing(state, slots[..at], earlier_groups, groups, marks)
    spec grown = groups
    proof more_groups_add_no_steps(earlier_groups, groups, 0)
    edit group = groups[number]
    group.add(slot, first)
    spec joined = group
    prove are_starts(state, joined.starts(), length)
    if is_long or group.count == group_size {
      spec steps += length * group.count

      // The walks take no more steps in all than there are clusters.
      prove steps <= layout.cluster_count by { one_group_changes_steps(grown, number, Group {}, 0) }
      if not group.walk(length, table, layout.cluster_count, edit marks) { return none }
      proof walk_checks_letters(state, joined.starts(), length, earlier_marks, marks)
    }

    proof one_group_changes_steps(grown, number, group, 0)
    proof letter_is_taken_in_hand(
      state, slots, at, grown, number, joined, group, earlier_marks, marks,
    )
  }

  spec waiting = groups
  spec first_marks = marks
  prove slots[..slots.size] == slots
  for length, edit group in groups {
    invariant steps + steps_due(waiting, length) <= layout.cluster_count
    invariant marks.size == table.size
      and are_held(state, marks)
      and keeps_marks(first_marks, marks)
    invariant groups.size == waiting.size
      and every later in length..groups.size { groups[later] == waiting[later] }
    invariant every done in 0..length { are_checked(state, waiting[done].starts(), marks) }

    spec earlier_marks = marks
    prove are_starts(state, waiting[length].starts(), length)
    spec steps += length * group.count

    // That goes for the last walks too.
    prove steps <= layout.cluster_count
    if not group.walk(length, table, layout.cluster_count, edit marks) { return none }
    proof walk_checks_letters(state, waiting[length].starts(), length, earlier_marks, marks)
  }

  proof marks_are_what_is_held(state, slots, waiting, first_marks, marks)

  found.free.reserve_exact(unheld)
  prove marked_links(table, layout.cluster_count, marks) == state.held_links()
  collect(table, twin, layout.cluster_count, marks, edit found)
  found
}

// For each chain, the last link that was read: its owner in the low half, and the next cluster in
// the high.
type Group { links: [u64; group_size] = [0; group_size], count: Int = 0 }
  where 0 <= count <= group_size

fn Group.add(edit self, owner: Slot, first: Cluster) {
  claim @count == old @count + 1 and @starts()[..old @count] == (old self).starts()
  claim owner_in(@links[old @count]) == owner and next_in(@links[old @count]) == first

  @links[@count] = u64(first) << 32 | u64(owner)
  @count += 1
}

// Marks the links of the group's chains, and empties it. Returns whether they were all whole.
simd fn Group.walk(
  edit self,
  length: Size,
  table: [Sector],
  cluster_count: ClusterCount,
  edit marks: [u64],
) -> Bool {
  spec starts = (old self).starts()

  require cluster_count <= table.size * links_per_sector, marks.size == table.size

  proved require every start in starts { owner_in(start) != nothing and length > 0 }
  claim never panics
  claim terminates
  claim @count == 0
  claim if result {
    are_walked(links_of(table, cluster_count), starts, length, old marks, marks)
  }

  count = replace(edit @count, 0)
  var changes: u64 = 0
  for step in 0..length {
    // Each lane is just where a walk of its chain alone would be.
    invariant every lane in 0..count { @links[lane] == word_after(table, starts[lane], step) }

    for at, edit link in @links[..count] {
      invariant every lane in 0..count {
        @links[lane] == word_after(table, starts[lane], if lane < at { step + 1 } else { step })
      }

      invariant every lane in 0..count {
        has_walked(
          table,
          cluster_count,
          starts[lane],
          if lane < at { step + 1 } else { step },
          marks,
          u32.wrap(changes) == 0,
        )
      }

      cluster = Int(link >> 32)
      if cluster >= cluster_count { return false }

      // A sector has 64 places for its 63 links, so each one before this adds 1 to the place.
      index = table_index(cluster)
      place = (cluster + index) & 63
      spec earlier_marks = marks
      spec was_same = u32.wrap(changes) == 0
      marks[index] |= u64(1) << place
      proof one_mark_is_added(earlier_marks, marks, cluster)
      next = table[index].load_le64(place * link_size)
      changes |= link ^ next
      prove next == word_after(table, starts[at], step + 1)
      prove (u32.wrap(changes) == 0) == (was_same and owner_in(link) == owner_in(next))
      link = next
    }
  }

  are_whole = u32.wrap(changes) == 0 and @links[..count].all(link => link >> 32 == nothing)
  proof if are_whole {
    whole_walks_are_chains(table, cluster_count, starts, length, old marks, marks)
  }

  are_whole
}

// The compiler's own division takes a slower multiplication, as it allows for any number.
inline fn table_index(cluster: Int) -> Size {
  require 0 <= cluster < 1 << 22

  claim result == cluster / links_per_sector

  (cluster * 0x208_2083) >> 31
}

// Goes through both tables for the free clusters, and for the sectors that need repair.
simd fn collect(
  table: [Sector],
  twin: [Sector],
  cluster_count: Size,
  marks: [u64],
  edit found: Found,
) {
  spec kept = marked_links(table, cluster_count, marks)

  proved require table.size == (cluster_count + 62) / 63,
    twin.size == table.size,
    marks.size == table.size
  proved require cluster_count < 1 << 22, is_sound_table(table)
  proved require every cluster in 0..cluster_count {
    kept[cluster] is not none or not is_marked(marks, cluster)
  }

  proved require found.free.is_empty(), found.stale.is_empty(), found.lost_count == 0
  claim never panics
  claim terminates
  claim is_free_list(found.free, kept) and are_repairs(found.stale, table, twin, kept)
  claim found.damaged == old found.damaged

  for index, sector in reverse table {
    invariant lists_repairs_from(found.stale, table, twin, kept, index)
    invariant found.lost_count <= (table.size - index) * 63 and found.damaged == old found.damaged

    twin.prefetch(index - 2)
    first = index * links_per_sector
    link_count = min(cluster_count - first, links_per_sector)
    unmarked = ~marks[index] & ((u64(1) << link_count) - 1)
    proof unmarked_are_free(table, cluster_count, marks, index, link_count, unmarked)

    var stray = push_free(edit found.free, sector, first, unmarked, proof_only(kept))
    spec has_stray_link = stray != 0
    for byte in sector[link_count * link_size..sector_seal_at] {
      invariant stray != 0 or not has_stray_link

      stray |= byte
    }

    if stray != 0 or differ(sector, twin[index]) {
      found.note_stale(index, sector, link_count, unmarked)
    } else {
      proof swept_sector_encodes(table, cluster_count, marks, index, unmarked, sector)
    }
  }

  found.stale.reverse()
}

// Lists a sector's unmarked clusters, highest first. It returns 0 if their links are all free ones.
inline fn push_free(
  edit free: List<Cluster>,
  sector: Sector,
  first: Size,
  unmarked: u64,
  kept: ProofOnly<List<Link?>>,
) -> u64 {
  proved require first < 1 << 22,
    lists_free_from(free, kept, first + 63),
    are_free_bits(unmarked, kept, first)
  claim never panics
  claim terminates
  claim lists_free_from(free, kept, first)
  claim if result == 0 {
    every place in 0..63 {
      not has_bit(unmarked, place) or word_in(sector, place) == free_link
    }
  }

  var rest = unmarked, stray: u64 = 0
  spec var listed = 63
  while rest != 0 {
    invariant 0 <= listed <= 63 and lists_free_from(free, kept, first + listed)
    invariant every bit in 0..64 {
      has_bit(rest, bit) == (bit < listed and has_bit(unmarked, bit))
    }

    invariant if stray == 0 {
      every bit in listed..63 {
        not has_bit(unmarked, bit) or word_in(sector, bit) == free_link
      }
    }

    decreases listed

    place = rest.bit_width() - 1
    proof top_bit_is_cleared(rest, place)
    free.push(u32(first + place))
    prove word_in(sector, place) == sector.load_le64(place * link_size)
    stray |= ~sector.load_le64(place * link_size)
    rest ^= u64(1) << place
    spec listed = place
  }

  stray
}

inline fn differ(one: Sector, other: Sector) -> Bool {
  claim result or one == other

  var difference: u8 = 0
  for at in 0..one.size {
    invariant difference != 0 or every done in 0..at { one[done] == other[done] }

    difference |= one[at] ^ other[at]
  }

  difference != 0
}

fn Found.note_stale(edit self, index: Size, sector: Sector, link_count: Size, unmarked: u64) {
  proved require index < 1 << 22, link_count <= 63, @lost_count < 1 << 32
  claim never panics
  claim @free == old @free and @damaged == old @damaged and @lost_count <= old @lost_count + 63
  claim @stale.size == old @stale.size + 1 and @stale[..old @stale.size] == old @stale
  claim @stale[old @stale.size].0 == index
    and is_swept(@stale[old @stale.size].1, index, sector, link_count, unmarked)

  var mended = copy sector
  for place in 0..link_count {
    invariant every each in 0..63 {
      word_in(mended, each)
        == if each < place and has_bit(unmarked, each) { free_link } else { word_in(sector, each) }
    }

    if unmarked >> place & 1 == 1 {
      @lost_count += Int(sector.load_le32(place * link_size) != nothing)
      spec earlier = mended
      mended.store_le64(place * link_size, free_link)
      proof fat.one_word_changes(earlier, mended, place)
    }
  }

  spec freed = mended
  mended[link_count * link_size..].fill(0)
  seal_sector(edit mended, u32(index))
  prove every place in 0..link_count { word_in(mended, place) == word_in(freed, place) }

  @stale.push((index, mended))
}

// The sweep's own claims are written in these terms.

// Whether the first table is sound, each letter has a whole chain of its own, and just the clusters
// on those chains are kept, both by the free list and by the repairs.
pub spec fn Found.is_right_for(self, disk: Disk, layout: Layout) -> Bool {
  state = state_on(disk, layout)
  is_sound_table(table_on(disk, layout, :first))
    and state.have_whole_chains()
    and is_free_list(@free, state.held_links())
    and are_repairs(
      @stale,
      table_on(disk, layout, :first),
      table_on(disk, layout, :second),
      state.held_links(),
    )
    and covers_damage(@damaged, state.contents)
}

// Whether these are the slots that hold letters.
pub spec fn are_letters(slots: [Slot], state: State) -> Bool {
  (every slot in slots { has_letter(state.contents, slot) })
    and every slot in 0..state.contents.size {
      is_on(slots, slot) or not has_letter(state.contents, slot)
    }
}
