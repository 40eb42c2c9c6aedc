// Formatting a disk, and mounting one.
part proofs/mount

import ./catalog { Catalog, are_unfiled, are_slots_of }
import ./chains { Chains, are_distinct, free_clusters_of, is_chain, is_on }
import ./directory { Contents, Damage, contents_on, entry_at, has_letter }
import ./disk { Disk }
import ./fat { Link, TableChoice, are_storable }
import ./handover {
  after_settling, is_settled, nothing_is_left_to_settle, settle, settled_contents,
}
import ./label { has_blank_ends, has_spoiled_label, is_labeled }
import ./layout { Cluster, Layout, Slot, clusters_for, layout_of }
import ./listing { Listing, list_damaged, lists_damaged }
import ./names { Filed, are_in, have_one_slot_each }
import ./problem { Problem }
import ./quick_sweep
import ./rescue {
  after_rescues, has_titles_of, has_nothing_to_rescue, is_partly_rescued, nothing_is_left_to_rescue,
  only_bad_slots_are_rescued, other_rescues_are_unchanged, rescue,
}
import ./rules {
  State, clears_a_slot, has_bad_slot, has_sound_table, is_foremost, is_in_order, is_bad_slot,
  length_of, notes_damage_of, spares_entries, spares_links, state_on, trusted_state,
}
import ./sweep { Head, Kept, Swept, find_cross_links, meets_another, sound_chain_is_kept, sweep }
import ./volume { Volume, agreement_leaves_none_bad }

// What a mount found.
pub data MountReport {
  // The table that was trusted.
  table_used: TableChoice = :first,
  // Clusters that were marked as in use but that no letter kept. They're free now.
  reclaimed_clusters: Size = 0,
  // The letters that this mount or an earlier one rescued or found damaged, in the order of their
  // names. This leaves out those in the wastebasket.
  damaged: List<Listing> = [],
  // Directory slots that were unreadable or repeated a name, and had no cluster to rescue. Any
  // letter in one is gone. This leaves out those that an ejected mount has cleared, but that's
  // never all of them.
  lost_entries: Size = 0,
}

// The label is erased first and written last, so a half-formatted disk can't be mounted.
pub fn format(edit disk: Disk) fails Problem {
  spec shape = layout_of(old disk)

  claim fails or disk.is_still_in(old disk)
  claim disk.follows(old disk)
  claim if succeeds {
    is_labeled(disk, shape)
      and has_sound_table(disk, shape, :first)
      and state_on(disk, shape).is_empty()
  } else {
    fails :ejected and disk.is_ejected()
  }

  claim if is_labeled(disk, shape) {
    (is_labeled(old disk, shape) and shape.changes_only_labels(old disk, disk))
      or (has_sound_table(disk, shape, :first) and state_on(disk, shape).is_empty())
  }

  claim if has_spoiled_label(disk, shape) { has_spoiled_label(old disk, shape) }

  layout = Layout.of(disk.sectors.size)
  label.erase(edit disk, layout)
  fat.clear(edit disk, layout)
  directory.store_all_vacant(edit disk, layout)
  label.write_missing(edit disk, layout)
}

// `known` is the catalog from this drive's last mount of the disk, if that mount finished.
pub fn mount(edit disk: Disk, take known: Catalog?) -> (Volume, MountReport) fails Problem {
  spec shape = layout_of(old disk)
  spec settled = after_settling(trusted_state(old disk, shape))
  spec rescued = after_rescues(settled)

  proved require if known is some(letters) {
    letters.agrees_with(contents_on(disk, layout_of(disk)))
  }

  claim never panics except [Disk.count_write]
  claim fails or disk.is_still_in(old disk)
  claim disk.follows(old disk) and is_labeled(disk, shape) == is_labeled(old disk, shape)
  claim if is_labeled(old disk, shape) {
    succeeds or (fails :ejected and disk.is_ejected())
  } else if has_blank_ends(old disk) {
    fails :unformatted and disk == old disk
  } else {
    fails :bad_label and disk == old disk
  }

  claim if succeeds { result.0.layout == shape and result.0.is_mounted_on(disk) }

  claim if succeeds {
    notes_damage_of(rescued, contents_on(disk, shape))
      and lists_damaged(result.1.damaged, contents_on(disk, shape))
  }

  claim if succeeds {
    (result.1.lost_entries > 0) == has_bad_slot(rescued.contents)
      and not has_bad_slot(contents_on(disk, shape))
      and is_settled(contents_on(disk, shape))
  }

  claim if fails and has_bad_slot(rescued.contents) {
    has_bad_slot(settled_contents(contents_on(disk, shape)))
  }

  claim has_bad_slot(settled.contents)
    or not has_bad_slot(settled_contents(contents_on(disk, shape)))

  // Only a tangled letter is cut, even if the mount is ejected. If the first table has decayed,
  // that holds of a mount that finishes or gets as far as clearing a slot.
  claim if succeeds
      or has_sound_table(old disk, shape, :first)
      or clears_a_slot(rescued.contents, settled_contents(contents_on(disk, shape))) {
    has_sound_table(disk, shape, :first)
      and after_rescues(after_settling(state_on(disk, shape))).keeps_letters_of(rescued)
      and if fails and has_bad_slot(rescued.contents) {
        has_bad_slot(after_rescues(after_settling(state_on(disk, shape))).contents)
      }
  }

  proof only_bad_slots_are_rescued(rescued.links, settled.contents)
  proof partial_rescue_is_on_way(settled, settled.contents)
  layout = Layout.of(disk.sectors.size)
  label.check(disk, layout)
  label.write_missing(edit disk, layout)

  proof if known is some(kept) { agreement_leaves_none_bad(kept, contents_on(disk, layout)) }
  (letters, lost_slots) = if take known is some(kept) {
    (kept, List<Slot>())
  } else {
    read_directory(edit disk, layout)
  }

  prove trusted_state(disk, layout) == rescued
  proof nothing_is_left_to_rescue(rescued.links, settled.contents)
  sweep_and_repair(edit disk, layout, letters, lost_slots)
}

// Checks every entry, settles the leaving letters and rescues the bad slots that have a cluster. It
// also returns the other bad slots, which are the report's lost entries.
fn read_directory(edit disk: Disk, layout: Layout) -> (Catalog, List<Slot>) fails Problem {
  spec earlier = after_settling(trusted_state(old disk, layout))

  proved require layout.fits(disk)
  claim never panics except [Disk.count_write]
  claim fails or disk.is_still_in(old disk)
  claim layout.changes_only(old disk, disk, :directory)
  claim if succeeds {
    contents_on(disk, layout) == after_rescues(earlier).contents
      and is_settled(contents_on(disk, layout))
      and is_scan_of(contents_on(disk, layout), result.0, result.1)
  } else {
    fails :ejected
      and disk.is_ejected()
      and (has_bad_slot(earlier.contents)
        or settled_contents(contents_on(disk, layout)) == earlier.contents)
  }

  claim if fails {
    is_on_way_to(after_rescues(earlier), settled_contents(contents_on(disk, layout)))
  } by {
    rescues_unsettle_nothing(earlier, contents_on(disk, layout))
    partial_rescue_is_on_way(earlier, settled_contents(contents_on(disk, layout)))
  }

  proof nothing_is_left_to_settle(contents_on(disk, layout))
  proof rescues_unsettle_nothing(earlier, after_rescues(earlier).contents)
  (letters, bad_slots) = scan_and_settle(edit disk, layout)
  proof scan_finds_bad_slots(earlier.contents, letters.names.filed, bad_slots)
  if bad_slots.is_empty() { return (letters, bad_slots) }

  rescue(edit disk, layout, letters.names, bad_slots)
  catalog.scan(disk, layout)
}

// Once no letter is leaving, the slots that a scan can't file are just the bad ones.
fn scan_and_settle(edit disk: Disk, layout: Layout) -> (Catalog, List<Slot>) fails Problem {
  spec settled = settled_contents(contents_on(old disk, layout))

  proved require layout.fits(disk)
  claim never panics except [Disk.count_write]
  claim fails or disk.is_still_in(old disk)
  claim layout.changes_only(old disk, disk, :directory)
  claim settled_contents(contents_on(disk, layout)) == settled
  claim if succeeds {
    contents_on(disk, layout) == settled and is_scan_of(settled, result.0, result.1)
  } else {
    fails :ejected and disk.is_ejected()
  }

  (letters, unfiled) = catalog.scan(disk, layout)
  if not settle(edit disk, layout, letters.names, unfiled) { return (letters, unfiled) }

  catalog.scan(disk, layout)
}

// The rest of a mount, once there's nothing left to rescue. The lost slots are the bad ones that
// had no cluster. It takes the quick way if it can, and otherwise the general one.
fn sweep_and_repair(
  edit disk: Disk,
  layout: Layout,
  take letters: Catalog,
  lost_slots: [Slot],
) -> (Volume, MountReport) fails Problem {
  spec earlier = trusted_state(old disk, layout)

  proved require layout.fits(disk), is_scan_of(earlier.contents, letters, lost_slots)
  proved require has_nothing_to_rescue(earlier.links, earlier.contents)
  claim never panics except [Disk.count_write]
  claim fails or disk.is_still_in(old disk)
  claim layout.keeps_labels(old disk, disk)
  claim if succeeds {
    result.0.layout == layout
      and result.0.is_mounted_on(disk)
      and notes_damage_of(earlier, contents_on(disk, layout))
      and lists_damaged(result.1.damaged, contents_on(disk, layout))
      and (result.1.lost_entries > 0) == has_bad_slot(earlier.contents)
  } else {
    fails :ejected and disk.is_ejected()
  }

  claim if is_settled(earlier.contents) { is_settled(contents_on(disk, layout)) } by {
    repairs_unsettle_nothing(earlier, contents_on(disk, layout))
  }

  claim has_bad_slot(contents_on(disk, layout)) == (fails and has_bad_slot(earlier.contents)) by {
    no_more_slots_are_bad(earlier, contents_on(disk, layout))
  }

  claim if succeeds
      or has_sound_table(old disk, layout, :first)
      or clears_a_slot(earlier.contents, contents_on(disk, layout)) {
    has_sound_table(disk, layout, :first)
      and state_on(disk, layout).keeps_letters_of(earlier)
      and after_rescues(state_on(disk, layout)) == state_on(disk, layout)
  } by {
    rules.spared_letters_are_kept(earlier, state_on(disk, layout))
    repairs_leave_nothing_to_rescue(earlier, state_on(disk, layout))
  }

  letters.reset(disk, layout)
  slots = letters.slots()
  proof scan_sorts_out_slots(contents_on(disk, layout), letters.names.filed, slots, lost_slots)
  swept = if lost_slots.is_empty() { quick_sweep.sweep(disk, layout, slots) } else { none }
  (free, report) = if take swept is some(found) {
    quick_repair(edit disk, layout, found)
  } else {
    general_repair(edit disk, layout, slots, lost_slots)
  }

  proof catalog_still_agrees(
    contents_on(old disk, layout),
    contents_on(disk, layout),
    letters.names.filed,
    slots,
  )
  proof agreement_leaves_none_bad(letters, contents_on(disk, layout))
  (Volume { layout, chains: Chains.new(free), catalog: letters }, report)
}

// The quick way, for a disk on which the quick sweep found every chain whole. Only the tables can
// need repair. It returns the free clusters.
fn quick_repair(
  edit disk: Disk,
  layout: Layout,
  take found: quick_sweep.Found,
) -> (List<Cluster>, MountReport) fails Problem {
  spec earlier = state_on(old disk, layout)

  proved require layout.fits(disk), found.is_right_for(disk, layout)
  claim fails or disk.is_still_in(old disk)
  claim layout.changes_only_tables(old disk, disk) and spares(earlier, disk, layout)
  claim if succeeds {
    is_in_order(disk, layout, result.0)
      and notes_damage_of(earlier, earlier.contents)
      and lists_damaged(result.1.damaged, earlier.contents)
      and result.1.lost_entries == 0
  } else {
    fails :ejected and disk.is_ejected()
  }

  proof held_links_spare_letters(earlier)
  proof whole_chains_are_undamaged(earlier)
  fat.apply_repairs(
    edit disk,
    layout,
    :first,
    proof_only(earlier.held_links()),
    proof_only(found.stale),
    found.stale.size,
    at => found.stale_at(at),
  )
  proof held_links_are_tidy(earlier, state_on(disk, layout))
  damaged = list_damaged(disk, layout, found.damaged)
  (found.free, MountReport { reclaimed_clusters: found.lost_count, damaged })
}

// The general way, which sweeps and repairs a disk in any state. It returns the free clusters.
fn general_repair(
  edit disk: Disk,
  layout: Layout,
  slots: [Slot],
  lost_slots: [Slot],
) -> (List<Cluster>, MountReport) fails Problem {
  spec earlier = trusted_state(old disk, layout)

  proved require layout.fits(disk), are_sorted_out(earlier.contents, slots, lost_slots)
  claim fails or disk.is_still_in(old disk)
  claim layout.keeps_labels(old disk, disk)
  claim spares_entries(earlier, contents_on(disk, layout))
  claim if succeeds
      or has_sound_table(old disk, layout, :first)
      or clears_a_slot(earlier.contents, contents_on(disk, layout)) {
    spares(earlier, disk, layout)
  }

  claim if succeeds {
    is_in_order(disk, layout, result.0)
      and keeps_only(slots, earlier.contents, contents_on(disk, layout))
      and notes_damage_of(earlier, contents_on(disk, layout))
      and lists_damaged(result.1.damaged, contents_on(disk, layout))
      and result.1.lost_entries == lost_slots.size
  } else {
    fails :ejected and disk.is_ejected()
  }

  claim if fails and not lost_slots.is_empty() { has_bad_slot(contents_on(disk, layout)) } by {
    uncleared_slots_stay_bad(earlier, contents_on(disk, layout), lost_slots)
  }

  table_used = fat.choose(disk, layout)
  found = fat.load(disk, layout, table_used)
  heads = heads_of(disk, layout, slots)
  is_crossed = find_cross_links(found, heads)
  Swept { links, kept } = sweep(found, heads)
  prove every at, slot in slots { kept[at].is_whole == earlier.has_whole_chain(slot) } by {
    sweep_finds_whole_chain(earlier, slots, heads, at)
  }

  prove every cluster, link in links { link is none or found[cluster] is not none }
  prove keeps_owners(found, links)
  proof sweep_makes_plan(earlier, slots, lost_slots, heads)
  proof amendments_spare_letters(earlier, slots, lost_slots, kept, links)

  // Each repair wipes out the signs of some damage, so all of it is noted in the directory first.
  // If the disk is ejected, the next mount then comes to the same conclusions.
  amend_directory(edit disk, layout, slots, is_crossed, kept)
  fat.repair(edit disk, layout, table_used, links)

  prove every slot in lost_slots { contents_on(disk, layout)[slot] == earlier.contents[slot] }

  // A lost entry has nowhere to keep a note, so only this mount's report can tell of it. These have
  // to be the mount's last writes, so that no ejection comes between them and the report.
  clear_slots(edit disk, layout, lost_slots)
  proof plan_is_tidy(earlier, state_on(disk, layout), slots, lost_slots, kept)
  proof notes_are_right(
    earlier,
    contents_on(disk, layout),
    slots,
    lost_slots,
    heads,
    is_crossed,
    kept,
  )

  // The sweep only ever frees clusters, so this count is never negative.
  proof fewer_links_are_used(found, links, found.size)
  reclaimed_clusters = used_count(found) - used_count(links)
  damaged = list_damaged(disk, layout, slots)
  (
    free_clusters_of(links),
    MountReport { table_used, reclaimed_clusters, damaged, lost_entries: lost_slots.size },
  )
}

fn amend_directory(edit disk: Disk, layout: Layout, slots: [Slot], is_crossed: [Bool], kept: [Kept])
    fails Problem {
  spec was = contents_on(old disk, layout)

  proved require layout.fits(disk),
    are_distinct(slots),
    every slot in slots { has_letter(was, slot) },
    kept.size == slots.size,
    is_crossed.size == slots.size
  claim fails or disk.is_still_in(old disk)
  claim layout.changes_only(old disk, disk, :directory)
    and is_amended(was, contents_on(disk, layout), slots, [], kept)
  claim if succeeds {
    are_cut_off(contents_on(disk, layout), slots, kept, slots.size)
      and are_noted(was, contents_on(disk, layout), slots, is_crossed, kept, slots.size)
  } else {
    fails :ejected and disk.is_ejected()
  }

  note_damage(edit disk, layout, slots, is_crossed, kept)
  cut_off(edit disk, layout, slots, kept)
}

fn note_damage(edit disk: Disk, layout: Layout, slots: [Slot], is_crossed: [Bool], kept: [Kept])
    fails Problem {
  spec was = contents_on(old disk, layout)

  proved require layout.fits(disk),
    are_distinct(slots),
    every slot in slots { has_letter(was, slot) }
  claim fails or disk.is_still_in(old disk)
  claim layout.changes_only(old disk, disk, :directory)
    and is_amended(was, contents_on(disk, layout), slots, [], [])
  claim if succeeds {
    are_noted(was, contents_on(disk, layout), slots, is_crossed, kept, slots.size)
  } else {
    fails :ejected and disk.is_ejected()
  }

  for at, slot in slots {
    invariant layout.changes_only(old disk, disk, :directory)
      and is_amended(was, contents_on(disk, layout), slots, [], [])
    invariant are_noted(was, contents_on(disk, layout), slots, is_crossed, kept, at)
    invariant every later in at..slots.size {
      contents_on(disk, layout)[slots[later]] == was[slots[later]]
    }

    entry = directory.load(disk, layout, slot)
    damage = diagnose(is_crossed[at], kept[at].is_whole, entry.damage)
    if damage != entry.damage {
      directory.amend(edit disk, layout, slot, entry.first, damage)
    }
  }
}

// An entry that keeps no cluster mustn't go on pointing at one.
fn cut_off(edit disk: Disk, layout: Layout, slots: [Slot], kept: [Kept]) fails Problem {
  spec was = contents_on(old disk, layout)

  proved require layout.fits(disk),
    are_distinct(slots),
    kept.size == slots.size,
    every slot in slots { has_letter(was, slot) }
  claim fails or disk.is_still_in(old disk)
  claim layout.changes_only(old disk, disk, :directory)
    and is_amended(was, contents_on(disk, layout), slots, [], kept)
  claim every slot in slots {
    entry_at(contents_on(disk, layout), slot)?.damage == entry_at(was, slot)?.damage
  }

  claim if succeeds {
    are_cut_off(contents_on(disk, layout), slots, kept, slots.size)
  } else {
    fails :ejected and disk.is_ejected()
  }

  for at, slot in slots {
    invariant layout.changes_only(old disk, disk, :directory)
      and is_amended(was, contents_on(disk, layout), slots, [], kept)
    invariant every each in slots {
      entry_at(contents_on(disk, layout), each)?.damage == entry_at(was, each)?.damage
    }

    if not kept[at].chain.is_empty() { continue }
    entry = directory.load(disk, layout, slot)
    if entry.first is not none { directory.amend(edit disk, layout, slot, none, entry.damage) }
  }
}

fn clear_slots(edit disk: Disk, layout: Layout, slots: [Slot]) fails Problem {
  spec was = contents_on(old disk, layout)

  proved require layout.fits(disk), are_distinct(slots), every slot in slots { slot < was.size }
  claim fails or disk.is_still_in(old disk)
  claim layout.changes_only(old disk, disk, :directory)
    and is_amended(was, contents_on(disk, layout), [], slots, [])
  claim if succeeds {
    every slot in slots { contents_on(disk, layout)[slot] is :vacant }
  } else {
    fails :ejected and disk.is_ejected() and leaves_one_of(slots, was, contents_on(disk, layout))
  }

  for at, slot in slots {
    invariant every later in at..slots.size {
      contents_on(disk, layout)[slots[later]] == was[slots[later]]
    }

    directory.store(edit disk, layout, slot, :vacant)
  }
}

// A note from an earlier mount stays, as the repair has since hidden what it was about.
fn diagnose(is_crossed: Bool, is_whole: Bool, noted: Damage?) -> Damage? {
  if is_crossed { return :cross_linked }
  if noted is none and not is_whole { :broken_chain } else { noted }
}

fn heads_of(disk: Disk, layout: Layout, slots: [Slot]) -> List<Head> {
  spec contents = contents_on(disk, layout)

  proved require layout.fits(disk), every slot in slots { has_letter(contents, slot) }
  claim are_heads_of(contents, slots, result)

  slots.map(slot => {
    entry = directory.load(disk, layout, slot)
    Head { owner: slot, first: entry.first, length: clusters_for(entry.size) }
  })
}

fn used_count(links: [Link?]) -> Size { links.count(link => link is not none) }
