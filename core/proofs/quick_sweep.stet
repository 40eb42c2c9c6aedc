// Why the quick sweep marks just the clusters that letters hold, and frees the rest.
part of quick_sweep

// Walking a group of chains.

spec fn owner_in(word: u64) -> Slot { u32.wrap(word) }
spec fn next_in(word: u64) -> Cluster { u32(word >> 32) }

spec fn Group.starts(self) -> [u64] { @links[..@count] }

spec fn is_marked(marks: [u64], cluster: Int) -> Bool {
  opaque
  0 <= cluster < marks.size * 63 and has_bit(marks[cluster / 63], cluster % 63)
}

spec fn keeps_marks(earlier: [u64], later: [u64]) -> Bool {
  later.size == earlier.size and every cluster in 0..earlier.size * 63 {
    is_marked(later, cluster) or not is_marked(earlier, cluster)
  }
}

proof fn one_mark_is_added(earlier: [u64], later: [u64], cluster: Int) {
  require 0 <= cluster < earlier.size * 63
  require later
    == earlier.with_item_at(cluster / 63, earlier[cluster / 63] | u64(1) << (cluster % 63))
  claim every each in 0..earlier.size * 63 {
    is_marked(later, each) == (each == cluster or is_marked(earlier, each))
  }
}

// The link that a walk has last read after this many steps.
spec fn word_after(table: [Sector], start: u64, steps: Int) -> u64 {
  if steps <= 0 { return start }
  cluster = next_in(word_after(table, start, steps - 1))
  if cluster < table.size * 63 { word_at(table, cluster) } else { 0 }
}

// The cluster that a walk marks at this step.
spec fn stop_at(table: [Sector], start: u64, step: Int) -> Cluster {
  next_in(word_after(table, start, step))
}

spec fn has_walked(
  table: [Sector],
  count: Int,
  start: u64,
  steps: Int,
  marks: [u64],
  has_one_owner: Bool,
) -> Bool {
  (not has_one_owner or owner_in(word_after(table, start, steps)) == owner_in(start))
    and every step in 0..steps {
      stop_at(table, start, step) < count
        and is_marked(marks, stop_at(table, start, step))
        and (not has_one_owner or owner_in(word_after(table, start, step)) == owner_in(start))
    }
}

spec fn is_reached(table: [Sector], starts: [u64], length: Int, cluster: Int) -> Bool {
  any start in starts {
    any step in 0..length { stop_at(table, start, step) == cluster }
  }
}

spec fn marks_only(
  table: [Sector],
  starts: [u64],
  length: Int,
  earlier: [u64],
  later: [u64],
) -> Bool {
  keeps_marks(earlier, later) and every cluster in 0..earlier.size * 63 {
    is_marked(earlier, cluster)
      or not is_marked(later, cluster)
      or is_reached(table, starts, length, cluster)
  }
}

// Whether each start leads to a whole chain of its owner's, and just those have been marked.
spec fn are_walked(
  links: [Link?],
  starts: [u64],
  length: Int,
  earlier: [u64],
  later: [u64],
) -> Bool {
  opaque
  keeps_marks(earlier, later)
    and (every start in starts {
      chain = chain_from(links, next_in(start))
      is_chain(links, owner_in(start), next_in(start), chain)
        and chain.size == length
        and every cluster in chain { is_marked(later, cluster) }
    })
    and every cluster in 0..earlier.size * 63 {
      is_marked(earlier, cluster)
        or not is_marked(later, cluster)
        or any start in starts { is_on(chain_from(links, next_in(start)), cluster) }
    }
}

proof fn whole_walk_is_chain(table: [Sector], count: Int, start: u64, length: Int, marks: [u64]) {
  spec links = links_of(table, count)
  spec chain = chain_from(links, next_in(start))

  require 0 <= count <= min(table.size * 63, nothing), length > 0, owner_in(start) != nothing
  require has_walked(table, count, start, length, marks, true),
    stop_at(table, start, length) == nothing

  claim is_chain(links, owner_in(start), next_in(start), chain) and chain.size == length
  claim every step in 0..length { chain[step] == stop_at(table, start, step) }

  stops = range_list(0, length).map(step => stop_at(table, start, step))
  prove every step in 0..length {
    links[stops[step]] == Link { owner: owner_in(start), next: stops.get(step + 1) }
  } by {
    prove word_at(table, stops[step]) == word_after(table, start, step + 1)
  }

  chains.path_is_followed(links, next_in(start), stops)
}

proof fn whole_walks_are_chains(
  table: [Sector],
  count: Int,
  starts: [u64],
  length: Int,
  earlier: [u64],
  later: [u64],
) {
  spec links = links_of(table, count)

  require 0 <= count <= min(table.size * 63, nothing),
    marks_only(table, starts, length, earlier, later)
  require every start in starts {
    length > 0
      and owner_in(start) != nothing
      and has_walked(table, count, start, length, later, true)
      and stop_at(table, start, length) == nothing
  }

  claim are_walked(links, starts, length, earlier, later)

  prove every start in starts {
    chain = chain_from(links, next_in(start))
    is_chain(links, owner_in(start), next_in(start), chain)
      and chain.size == length
      and (every cluster in chain { is_marked(later, cluster) })
      and every step in 0..length { is_on(chain, stop_at(table, start, step)) }
  } by {
    whole_walk_is_chain(table, count, start, length, later)
  }
}

// Seeing that every letter gets walked.

// Whether each of these is the start of a letter of this length.
spec fn are_starts(state: State, starts: [u64], length: Int) -> Bool {
  every start in starts {
    owner_in(start) != nothing
      and length > 0
      and entry_at(state.contents, owner_in(start)) is some(entry)
      and entry.first == next_in(start)
      and length_of(entry) == length
  }
}

spec fn is_checked(state: State, slot: Int, marks: [u64]) -> Bool {
  state.has_whole_chain(slot)
    and every cluster in state.chain_of(slot) { is_marked(marks, cluster) }
}

spec fn are_checked(state: State, starts: [u64], marks: [u64]) -> Bool {
  every start in starts { is_checked(state, owner_in(start), marks) }
}

spec fn are_held(state: State, marks: [u64]) -> Bool {
  every cluster in 0..state.links.size { state.is_held(cluster) or not is_marked(marks, cluster) }
}

spec fn has_slot(starts: [u64], slot: Slot) -> Bool {
  any start in starts { owner_in(start) == slot }
}

spec fn is_waiting(groups: [Group], slot: Slot) -> Bool {
  any group in groups { has_slot(group.starts(), slot) }
}

// Whether each of these letters has been checked or waits in the group for its length, and no group
// is full.
spec fn are_in_hand(state: State, slots: [Slot], groups: [Group], marks: [u64]) -> Bool {
  (every length, group in groups {
    group.count < group_size and are_starts(state, group.starts(), length)
  }) and every slot in slots { is_checked(state, slot, marks) or is_waiting(groups, slot) }
}

proof fn walk_checks_letters(
  state: State,
  starts: [u64],
  length: Int,
  earlier: [u64],
  later: [u64],
) {
  require are_starts(state, starts, length), are_walked(state.links, starts, length, earlier, later)
  require are_held(state, earlier), state.links.size <= earlier.size * 63
  claim keeps_marks(earlier, later) and are_checked(state, starts, later) and are_held(state, later)
}

proof fn empty_letter_is_checked(
  state: State,
  slots: [Slot],
  at: Int,
  groups: [Group],
  marks: [u64],
) {
  require 0 <= at < slots.size, are_in_hand(state, slots[..at], groups, marks)
  claim if entry_at(state.contents, slots[at]) is some(entry)
      and entry.first is none
      and length_of(entry) == 0 {
    are_in_hand(state, slots[..at + 1], groups, marks)
  }
}

proof fn more_groups_change_nothing(
  state: State,
  slots: [Slot],
  earlier: [Group],
  later: [Group],
  marks: [u64],
) {
  require are_in_hand(state, slots, earlier, marks), earlier.is_prefix_of(later)
  require every length in earlier.size..later.size { later[length].count == 0 }
  claim are_in_hand(state, slots, later, marks)
}

// The letter has `joined` a group, which has then either been left as that or been walked.
proof fn letter_is_taken_in_hand(
  state: State,
  slots: [Slot],
  at: Int,
  groups: [Group],
  number: Int,
  joined: Group,
  left: Group,
  earlier: [u64],
  later: [u64],
) {
  require 0 <= at < slots.size,
    0 <= number < groups.size,
    are_in_hand(state, slots[..at], groups, earlier)
  require groups[number].starts().is_prefix_of(joined.starts()),
    has_slot(joined.starts(), slots[at])
  require keeps_marks(earlier, later),
    left.count < group_size,
    are_starts(state, left.starts(), number)
  require left == joined or are_checked(state, joined.starts(), later)
  claim are_in_hand(state, slots[..at + 1], groups.with_item_at(number, left), later)
}

proof fn marks_are_what_is_held(
  state: State,
  slots: [Slot],
  groups: [Group],
  earlier: [u64],
  marks: [u64],
) {
  require are_letters(slots, state),
    are_in_hand(state, slots, groups, earlier),
    keeps_marks(earlier, marks)
  require are_held(state, marks),
    every group in groups { are_checked(state, group.starts(), marks) }
  claim state.have_whole_chains()
  claim every cluster in 0..state.links.size { is_marked(marks, cluster) == state.is_held(cluster) }
}

// Counting the walks' steps.

// The steps that it will take to walk the groups from this one on.
spec fn steps_due(groups: [Group], from: Int) -> Int {
  require from >= 0
  decreases groups.size - from
  claim result >= 0

  if from >= groups.size { 0 } else { from * groups[from].count + steps_due(groups, from + 1) }
}

proof fn more_groups_add_no_steps(earlier: [Group], later: [Group], from: Int) {
  require from >= 0,
    earlier.is_prefix_of(later),
    every length in earlier.size..later.size { later[length].count == 0 }
  decreases later.size - from
  claim steps_due(later, from) == steps_due(earlier, from)

  if from < later.size { more_groups_add_no_steps(earlier, later, from + 1) }
}

proof fn one_group_changes_steps(groups: [Group], length: Int, group: Group, from: Int) {
  require from >= 0, 0 <= length < groups.size
  decreases groups.size - from
  claim steps_due(groups.with_item_at(length, group), from)
    == steps_due(groups, from)
      + if from <= length { length * group.count - length * groups[length].count } else { 0 }

  if from < groups.size { one_group_changes_steps(groups, length, group, from + 1) }
}

// Going through the table for what's unmarked.

spec fn marked_links(table: [Sector], count: Int, marks: [u64]) -> [Link?] {
  opaque

  claim result.size == max(count, 0)
  claim every cluster, link in result {
    link
      == if cluster < table.size * 63 and is_marked(marks, cluster) {
        link_of(word_at(table, cluster))
      } else {
        none
      }
  }

  range_list(0, count).map(cluster => if cluster < table.size * 63 and is_marked(marks, cluster) {
    link_of(word_at(table, cluster))
  } else {
    none
  })
}

spec fn lists_free_from(free: [Cluster], links: [Link?], from: Int) -> Bool {
  from >= 0
    and are_distinct(free)
    and (every cluster in free { from <= cluster < links.size and links[cluster] is none })
    and every cluster in from..links.size { links[cluster] is not none or is_on(free, cluster) }
}

// Whether the mask has a bit for just those of a sector's clusters that are free.
spec fn are_free_bits(mask: u64, links: [Link?], first: Int) -> Bool {
  first >= 0
    and not has_bit(mask, 63)
    and (every place in 0..63 {
      if has_bit(mask, place) { first + place < links.size and links[first + place] is none }
    })
    and every cluster in first..min(first + 63, links.size) {
      links[cluster] is not none or has_bit(mask, cluster - first)
    }
}

proof fn top_bit_is_cleared(word: u64, place: Int) {
  require word != 0, place == word.bit_width() - 1
  claim 0 <= place < 64 and has_bit(word, place)
  claim every bit in 0..64 { bit <= place or not has_bit(word, bit) }
  claim every bit in 0..64 {
    has_bit(word ^ (u64(1) << place), bit) == (bit != place and has_bit(word, bit))
  }
}

proof fn unmarked_are_free(
  table: [Sector],
  count: Int,
  marks: [u64],
  index: Int,
  link_count: Int,
  unmarked: u64,
) {
  spec kept = marked_links(table, count, marks)

  require table.size == (count + 62) / 63, marks.size == table.size, 0 <= index < table.size
  require link_count == min(count - index * 63, 63),
    unmarked == ~marks[index] & u64((1 << link_count) - 1)
  require every cluster in 0..count { kept[cluster] is not none or not is_marked(marks, cluster) }

  claim are_free_bits(unmarked, kept, index * 63)
}

// Whether this is a sound copy of a sector, with its unmarked links freed.
spec fn is_swept(
  mended: Sector,
  index: Int,
  sector: Sector,
  link_count: Int,
  unmarked: u64,
) -> Bool {
  is_sound_sector(mended, u32.wrap(index)) and every place in 0..min(link_count, 63) {
    word_in(mended, place)
      == if has_bit(unmarked, place) { free_link } else { word_in(sector, place) }
  }
}

proof fn swept_sector_encodes(
  table: [Sector],
  count: Int,
  marks: [u64],
  index: Int,
  unmarked: u64,
  mended: Sector,
) {
  spec kept = marked_links(table, count, marks)

  require 0 <= index < table.size, are_free_bits(unmarked, kept, index * 63)
  require is_swept(mended, index, table[index], count - index * 63, unmarked)

  claim encodes(mended, index, kept)
}

// Like `are_repairs`, for the sectors from this one on, highest first.
spec fn lists_repairs_from(
  stale: [Repair],
  table: [Sector],
  twin: [Sector],
  links: [Link?],
  from: Int,
) -> Bool {
  from >= 0
    and twin.size == table.size
    and (every at, (index, sector) in stale {
      from <= index < table.size
        and encodes(sector, index, links)
        and every earlier in 0..at { stale[earlier].0 > index }
    })
    and every index in from..table.size {
      (table[index] == twin[index] and encodes(table[index], index, links))
        or any at in 0..stale.size { stale[at].0 == index }
    }
}
