// Why a call that didn't take effect has as much room the next time. Each slot or cluster that's in
// use has a counterpart, which the same letter had before, and no two have the same one.
part of rules

pub proof fn same_letters_leave_room(earlier: State, later: State) {
  require hold_same_letters(later, earlier)
  require later.links.size == earlier.links.size, later.contents.size == earlier.contents.size
  claim later.links.count(link => link is none) >= earlier.links.count(link => link is none)
  claim if earlier.contents.has(:vacant) { later.contents.has(:vacant) }

  used = used_below(later.links, later.links.size)
  prove every cluster in used {
    counterpart = same_cluster(later, earlier, cluster)
    is_used(earlier.links, counterpart) and same_cluster(earlier, later, counterpart) == cluster
  } by {
    cluster_has_counterpart(later, earlier, cluster)
  }

  pigeonhole(
    used,
    cluster => same_cluster(later, earlier, cluster),
    used_below(earlier.links, earlier.links.size),
  )

  // If every slot is in use now, each has a counterpart of its own, so none was vacant before.
  if not later.contents.has(:vacant) {
    slots = range_list(0, later.contents.size)
    prove every slot in slots {
      counterpart = same_slot(later, earlier, slot)
      entry_at(earlier.contents, counterpart) is not none
        and same_slot(earlier, later, counterpart) == slot
    } by {
      slot_has_counterpart(later, earlier, slot)
    }

    pigeonhole_in_range(slots, slot => same_slot(later, earlier, slot), 0, slots.size)
  }
}

pub spec fn hold_same_letters(one: State, other: State) -> Bool {
  one.is_tidy()
    and other.is_tidy()
    and not has_bad_slot(one.contents)
    and not has_bad_slot(other.contents)
    and one.has_same_letters_as(other)
}

// The slot that has the same letter in the other state.
spec fn same_slot(one: State, other: State, slot: Int) -> Int {
  entry = entry_at(one.contents, slot) else return -1
  slot_titled(other.contents, entry.title) else -1
}

// The cluster that has the same part of the same letter in the other state.
spec fn same_cluster(one: State, other: State, cluster: Int) -> Int {
  opaque
  if not (0 <= cluster < one.links.size) { return -1 }
  link = one.links[cluster] else return -1
  at = one.chain_of(link.owner).find_where(each => each == cluster) else return -1
  same = other.chain_of(same_slot(one, other, link.owner)).get(at) else return -1
  same
}

proof fn slot_has_counterpart(one: State, other: State, slot: Int) {
  spec counterpart = same_slot(one, other, slot)

  require hold_same_letters(one, other),
    0 <= slot < one.contents.size,
    one.contents[slot] is not :vacant

  claim entry_at(other.contents, counterpart) is not none
    and same_slot(other, one, counterpart) == slot
  claim other.chain_of(counterpart).size == one.chain_of(slot).size

  if entry_at(one.contents, slot) is some(entry) {
    prove other.look_up(entry.title) == one.look_up(entry.title)
  }
}

proof fn cluster_has_counterpart(one: State, other: State, cluster: Int) {
  spec counterpart = same_cluster(one, other, cluster)

  require hold_same_letters(one, other), is_used(one.links, cluster)

  claim is_used(other.links, counterpart) and same_cluster(other, one, counterpart) == cluster

  if one.links[cluster] is some(link) {
    slot = same_slot(one, other, link.owner)
    slot_has_counterpart(one, other, link.owner)
    prove other.has_own_chain(slot)
    chains.path_never_repeats(
      other.links,
      entry_at(other.contents, slot)?.first,
      other.chain_of(slot),
    )
  }
}

spec fn is_used(table: [Link?], cluster: Int) -> Bool {
  0 <= cluster < table.size and table[cluster] is not none
}

spec fn used_below(table: [Link?], count: Int) -> [Int] {
  require 0 <= count <= table.size
  claim result.size == count - table[..count].count(link => link is none)
  claim result.all_distinct(cluster => cluster)
  claim every cluster in result { cluster < count and is_used(table, cluster) }
  claim every cluster in 0..count { table[cluster] is none or result.has(cluster) }

  if count == 0 { return [] }
  lower = used_below(table, count - 1)
  if table[count - 1] is none { lower } else { lower + [count - 1] }
}
