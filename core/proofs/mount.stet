// How the scan, the sweeps and the repairs add up to a mount.
part of mount

// Whether the first table is sound, and the untangled letters of that earlier state are untouched.
// No cluster has a new owner, either.
spec fn spares(earlier: State, disk: Disk, layout: Layout) -> Bool {
  now = state_on(disk, layout)
  has_sound_table(disk, layout, :first)
    and now.sectors == earlier.sectors
    and spares_entries(earlier, now.contents)
    and spares_links(earlier, now.links)
    and keeps_owners(earlier.links, now.links)
}

spec fn keeps_owners(was: [Link?], now: [Link?]) -> Bool {
  now.size == was.size
    and every cluster, link in now { link is none or link?.owner == was[cluster]?.owner }
}

spec fn is_scan_of(contents: [Contents], letters: Catalog, unfiled: [Slot]) -> Bool {
  letters.is_ready(contents.size)
    and are_in(letters.names.filed, contents)
    and are_unfiled(unfiled, letters.names.filed, contents, contents.size)
}

// Whether `slots` has the first letter of each title, once, and `lost` has all else that isn't
// vacant, once.
spec fn are_sorted_out(contents: [Contents], slots: [Slot], lost: [Slot]) -> Bool {
  are_distinct(slots)
    and (every slot in slots { is_foremost(contents, slot) })
    and are_distinct(lost)
    and (every slot in lost { is_bad_slot(contents, slot) })
    and every slot in 0..contents.size {
      is_on(slots, slot) or is_on(lost, slot) or contents[slot] is :vacant
    }
}

proof fn scan_sorts_out_slots(contents: [Contents], filed: Filed, slots: [Slot], lost: [Slot]) {
  require contents.size <= 1 << 32, have_one_slot_each(filed), are_in(filed, contents)
  require are_slots_of(slots, filed), are_unfiled(lost, filed, contents, contents.size)
  claim are_sorted_out(contents, slots, lost)
  claim has_bad_slot(contents) == (lost.size > 0)
}

// Whether these slots have kept their titles and checksums, and every other is vacant.
spec fn keeps_only(slots: [Slot], was: [Contents], now: [Contents]) -> Bool {
  now.size == was.size and every slot in 0..was.size {
    if is_on(slots, slot) {
      entry_at(now, slot)?.title == entry_at(was, slot)?.title
        and entry_at(now, slot)?.checksum == entry_at(was, slot)?.checksum
    } else {
      now[slot] is :vacant
    }
  }
}

proof fn catalog_still_agrees(was: [Contents], now: [Contents], filed: Filed, slots: [Slot]) {
  require was.size <= 1 << 32,
    are_in(filed, was),
    are_slots_of(slots, filed),
    keeps_only(slots, was, now)
  claim are_in(filed, now)
    and every slot in 0..now.size { filed.has(u32.wrap(slot)) or now[slot] is :vacant }
}

// Before and after the rescues.

proof fn scan_finds_bad_slots(contents: [Contents], filed: Filed, unfiled: [Slot]) {
  require contents.size <= 1 << 32, have_one_slot_each(filed), are_in(filed, contents)
  require are_unfiled(unfiled, filed, contents, contents.size)
  claim every slot in unfiled { is_bad_slot(contents, slot) }
  claim every slot in 0..contents.size { is_on(unfiled, slot) or not is_bad_slot(contents, slot) }
  claim has_bad_slot(contents) == (unfiled.size > 0)
  claim has_titles_of(filed, contents)
}

// Whether the rescues that are still to be made would turn these contents into that state's.
spec fn is_on_way_to(rescued: State, contents: [Contents]) -> Bool {
  after_rescues(State { ..rescued, contents }) == rescued
    and not clears_a_slot(rescued.contents, contents)
    and (has_bad_slot(contents) or not has_bad_slot(rescued.contents))
}

proof fn partial_rescue_is_on_way(earlier: State, contents: [Contents]) {
  require is_partly_rescued(earlier.links, earlier.contents, contents)
  claim is_on_way_to(after_rescues(earlier), contents)

  other_rescues_are_unchanged(earlier.links, earlier.contents, contents)
}

proof fn rescues_unsettle_nothing(earlier: State, now: [Contents]) {
  claim if is_settled(earlier.contents)
      and is_partly_rescued(earlier.links, earlier.contents, now) {
    is_settled(now)
  }
}

proof fn repairs_unsettle_nothing(earlier: State, now: [Contents]) {
  require is_settled(earlier.contents), spares_entries(earlier, now)
  claim is_settled(now)
}

proof fn no_more_slots_are_bad(earlier: State, now: [Contents]) {
  require spares_entries(earlier, now)
  claim every slot in 0..now.size {
    is_bad_slot(earlier.contents, slot) or not is_bad_slot(now, slot)
  }

  claim has_bad_slot(earlier.contents) or not has_bad_slot(now)
}

proof fn repairs_leave_nothing_to_rescue(earlier: State, later: State) {
  require has_nothing_to_rescue(earlier.links, earlier.contents), earlier.links.size < 1 << 32
  require spares_entries(earlier, later.contents), keeps_owners(earlier.links, later.links)
  claim after_rescues(later) == later

  // A slot that's bad now was bad before, when it had no cluster, and it has gained none.
  no_more_slots_are_bad(earlier, later.contents)
  prove has_nothing_to_rescue(later.links, later.contents)
}

// After the quick sweep.

proof fn held_links_spare_letters(state: State) {
  require state.have_own_chains()
  claim spares_links(state, state.held_links())
}

proof fn held_links_are_tidy(earlier: State, later: State) {
  require earlier.have_own_chains(),
    earlier.contents.size <= 1 << 32,
    later == State { ..earlier, links: earlier.held_links() }
  claim later.is_tidy()

  rules.unheld_clusters_are_unseen(earlier, later)
}

// Chains that name different owners can't meet, so there's nothing new to note.
proof fn whole_chains_are_undamaged(state: State) {
  require state.have_whole_chains()
  claim notes_damage_of(state, state.contents)

  prove every slot in 0..state.contents.size {
    every cluster in 0..state.links.size {
      not chains.reaches(state.links, entry_at(state.contents, slot)?.first, cluster)
        or state.links[cluster]?.owner == slot
    }
  } by {
    chains.path_is_all_that_is_reached(
      state.links,
      entry_at(state.contents, slot)?.first,
      state.chain_of(slot),
    )
  }
}

// After the general sweep.

spec fn are_heads_of(contents: [Contents], slots: [Slot], heads: [Head]) -> Bool {
  heads.size == slots.size and every at, head in heads {
    head.owner == slots[at]
      and entry_at(contents, head.owner) is some(entry)
      and head.first == entry.first
      and head.length == length_of(entry)
  }
}

// Whether the new links have a chain for each letter and nothing else. It's the start of the one
// that the letter had, and all of it unless the letter was tangled.
spec fn is_plan(earlier: State, slots: [Slot], kept: [Kept], links: [Link?]) -> Bool {
  opaque
  kept.size == slots.size
    and (every at, slot in slots {
      chain = kept[at].chain
      entry_at(earlier.contents, slot) is some(entry)
        and is_chain(links, slot, chain.first(), chain)
        and chain.size <= length_of(entry)
        and (chain.first() == entry.first or (chain.is_empty() and not earlier.has_own_chain(slot)))
    })
    and every cluster, link in links {
      link is none or any each in kept { is_on(each.chain, cluster) }
    }
}

proof fn sweep_makes_plan(earlier: State, slots: [Slot], lost: [Slot], heads: [Head]) {
  spec swept = sweep(earlier.links, heads)

  require earlier.links.size < 1 << 32, earlier.contents.size < 1 << 32, heads.size <= 1 << 48
  require are_sorted_out(earlier.contents, slots, lost),
    are_heads_of(earlier.contents, slots, heads)

  claim is_plan(earlier, slots, swept.kept, swept.links)
  claim are_storable(swept.links) and spares_links(earlier, swept.links)

  prove every at, slot in slots {
    if earlier.has_own_chain(slot) {
      swept.kept[at].chain == earlier.chain_of(slot)
        and is_chain(earlier.links, slot, heads[at].first, earlier.chain_of(slot))
    }
  } by {
    prove earlier.has_own_chain(slot) and earlier.chain_of(slot).size <= heads[at].length
    chains.path_never_repeats(earlier.links, heads[at].first, earlier.chain_of(slot))
    sound_chain_is_kept(earlier.links, heads, at, earlier.chain_of(slot))
  }
}

// The sweep calls a chain whole just when it is.
proof fn sweep_finds_whole_chain(earlier: State, slots: [Slot], heads: [Head], at: Size) {
  spec kept = sweep(earlier.links, heads).kept[at]

  require earlier.links.size < 1 << 32,
    heads.size <= 1 << 48,
    are_distinct(slots),
    are_heads_of(earlier.contents, slots, heads),
    at < slots.size

  claim kept.is_whole == earlier.has_whole_chain(slots[at])

  if kept.is_whole {
    chains.path_is_followed(earlier.links, heads[at].first, kept.chain)
  }

  if earlier.has_whole_chain(slots[at]) {
    sound_chain_is_kept(earlier.links, heads, at, earlier.chain_of(slots[at]))
  }
}

// Whether each of the first `count` letters has the note that its findings call for.
spec fn are_noted(
  was: [Contents],
  now: [Contents],
  slots: [Slot],
  is_crossed: [Bool],
  kept: [Kept],
  count: Int,
) -> Bool {
  count <= min(slots.size, min(is_crossed.size, kept.size)) and every at in 0..count {
    entry_at(now, slots[at])?.damage
      == diagnose(is_crossed[at], kept[at].is_whole, entry_at(was, slots[at])?.damage)
  }
}

proof fn notes_are_right(
  earlier: State,
  now: [Contents],
  slots: [Slot],
  lost: [Slot],
  heads: [Head],
  is_crossed: [Bool],
  kept: [Kept],
) {
  require are_sorted_out(earlier.contents, slots, lost),
    are_heads_of(earlier.contents, slots, heads),
    keeps_only(slots, earlier.contents, now)
  require are_noted(earlier.contents, now, slots, is_crossed, kept, slots.size)
  require every at, slot in slots {
    is_crossed[at] == meets_another(earlier.links, heads, at)
      and kept[at].is_whole == earlier.has_whole_chain(slot)
  }

  claim notes_damage_of(earlier, now)

  prove every slot in 0..earlier.contents.size {
    is_on(slots, slot) == is_foremost(earlier.contents, slot)
  }

  prove every at, slot in slots { is_crossed[at] == earlier.is_cross_linked(slot) }
}

// Whether only these letters' notes have changed, and their first clusters if they keep none, and
// only the lost slots have been cleared.
spec fn is_amended(
  was: [Contents],
  now: [Contents],
  slots: [Slot],
  lost: [Slot],
  kept: [Kept],
) -> Bool {
  now.size == was.size
    and (every slot in 0..was.size {
      now[slot] == was[slot] or is_on(slots, slot) or (is_on(lost, slot) and now[slot] is :vacant)
    })
    and every at, slot in slots {
      entry_at(was, slot) is some(a)
        and entry_at(now, slot) is some(b)
        and b.title == a.title
        and b.size == a.size
        and b.checksum == a.checksum
        and (b.first == a.first
          or (b.first is none and at < kept.size and kept[at].chain.is_empty()))
    }
}

spec fn are_cut_off(contents: [Contents], slots: [Slot], kept: [Kept], count: Int) -> Bool {
  count <= min(slots.size, kept.size) and every at in 0..count {
    not kept[at].chain.is_empty() or entry_at(contents, slots[at])?.first is none
  }
}

proof fn amendments_spare_letters(
  earlier: State,
  slots: [Slot],
  lost: [Slot],
  kept: [Kept],
  links: [Link?],
) {
  require are_sorted_out(earlier.contents, slots, lost), is_plan(earlier, slots, kept, links)
  claim every now: List<Contents> {
    if is_amended(earlier.contents, now, slots, lost, kept) { spares_entries(earlier, now) }
  }
}

spec fn leaves_one_of(slots: [Slot], was: [Contents], now: [Contents]) -> Bool {
  any slot in slots { now.get(slot) == was.get(slot) }
}

// A repeated title still repeats, since the first letter of that name is kept.
proof fn uncleared_slots_stay_bad(earlier: State, now: [Contents], lost: [Slot]) {
  require spares_entries(earlier, now), every slot in lost { is_bad_slot(earlier.contents, slot) }
  require leaves_one_of(lost, earlier.contents, now)
  claim has_bad_slot(now)
}

proof fn plan_is_tidy(earlier: State, later: State, slots: [Slot], lost: [Slot], kept: [Kept]) {
  require are_sorted_out(earlier.contents, slots, lost), is_plan(earlier, slots, kept, later.links)
  require is_amended(earlier.contents, later.contents, slots, lost, kept),
    are_cut_off(later.contents, slots, kept, slots.size)
  require every slot in lost { later.contents[slot] is :vacant }
  claim later.is_tidy() and keeps_only(slots, earlier.contents, later.contents)

  prove every at, slot in slots {
    later.chain_of(slot) == kept[at].chain and later.has_own_chain(slot)
  } by {
    chains.path_is_followed(later.links, kept[at].chain.first(), kept[at].chain)
  }
}

proof fn fewer_links_are_used(found: [Link?], links: [Link?], count: Int) {
  require links.size == found.size, 0 <= count <= found.size
  require every cluster, link in links { link is none or found[cluster] is not none }
  claim links[..count].count(link => link is not none)
    <= found[..count].count(link => link is not none)

  if count > 0 { fewer_links_are_used(found, links, count - 1) }
}
