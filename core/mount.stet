// Formatting a disk, and mounting one.
import ./catalog { Catalog }
import ./chains { Chains, free_clusters_of }
import ./directory { Damage }
import ./disk { Disk }
import ./fat { Link, TableChoice }
import ./label
import ./layout { Cluster, Layout, Slot, clusters_for }
import ./problem { Problem }
import ./quick_sweep
import ./rules
import ./sweep { Head, Swept, find_cross_links, sweep }
import ./volume { Listing, Volume, list_damaged }

// What a mount found.
pub data MountReport {
  // The table that was trusted.
  table_used: TableChoice = :first,
  // Clusters that were marked as in use but that no letter kept. They're free now.
  reclaimed_clusters: Size = 0,
  // The letters whose chains this mount or an earlier one found damaged, in the order of their
  // names.
  damaged: List<Listing> = [],
  // Directory slots that were unreadable or repeated a name. Any letter in one is gone.
  lost_entries: Size = 0,
}

// The label is erased first and written last, so a half-formatted disk can't be mounted.
pub fn format(edit disk: Disk) {
  layout = Layout.of(disk.sectors.size)
  label.erase(edit disk, layout)
  fat.clear(edit disk, layout)
  directory.store_all_vacant(edit disk, layout)
  label.restore(edit disk, layout)
}

// `known` is the catalog from this drive's last mount of the disk, if that mount finished.
pub fn mount(edit disk: Disk, take known: Catalog?) -> (Volume, MountReport) {
  layout = Layout.of(disk.sectors.size)
  if not label.is_present(disk, layout) { fail Problem.unformatted }

  var lost_slots = List<Slot>()
  var letters = known else catalog.scan(disk, layout, edit lost_slots)
  letters.reset(disk, layout)
  slots = letters.slots()
  swept = if lost_slots.is_empty() { quick_sweep.sweep(disk, layout, slots) } else { none }
  (free, report) = if take swept is some(found) {
    reclaim(edit disk, layout, found)
  } else {
    mend(edit disk, layout, slots, lost_slots)
  }

  label.restore(edit disk, layout)
  (Volume { layout, chains: Chains.new(free), catalog: letters }, report)
}

// Finishes the mount of a disk whose letters are all whole, and returns its free clusters.
fn reclaim(
  edit disk: Disk,
  layout: Layout,
  take found: quick_sweep.Found,
) -> (List<Cluster>, MountReport) {
  fat.restore(
    edit disk,
    layout,
    :first,
    proof_only(rules.state_on(disk, layout).held_links()),
    found.stale.size,
    at => found.stale_at(at),
  )
  damaged = list_damaged(disk, layout, found.damaged)
  (found.free, MountReport { reclaimed_clusters: found.lost_count, damaged })
}

// Sweeps and repairs a disk in any state, and returns its free clusters.
fn mend(
  edit disk: Disk,
  layout: Layout,
  slots: [Slot],
  lost_slots: [Slot],
) -> (List<Cluster>, MountReport) {
  table_used = fat.choose(disk, layout)
  found = fat.load(disk, layout, table_used)
  heads = slots.map(slot => head_of(disk, layout, slot))
  is_crossed = find_cross_links(found, heads)
  Swept { links, kept } = sweep(found, heads)

  // Each repair wipes out the signs of some damage, so all of it is noted in the directory first.
  // If the disk is ejected, the next mount then comes to the same conclusions.
  for at, slot in slots {
    noted = directory.load(disk, layout, slot).damage
    damage = diagnose(is_crossed[at], kept[at].is_whole, noted)
    if damage != noted {
      directory.amend(edit disk, layout, slot, heads[at].first, damage)
    }
  }

  // An entry that keeps no cluster mustn't go on pointing at one.
  for at, slot in slots {
    if heads[at].first != kept[at].chain.first() {
      noted = directory.load(disk, layout, slot).damage
      directory.amend(edit disk, layout, slot, none, noted)
    }
  }

  for slot in lost_slots { directory.store(edit disk, layout, slot, none) }
  fat.repair(edit disk, layout, table_used, links)

  reclaimed_clusters = used_count(found) - used_count(links)
  damaged = list_damaged(disk, layout, slots)
  (
    free_clusters_of(links),
    MountReport { table_used, reclaimed_clusters, damaged, lost_entries: lost_slots.size },
  )
}

// A note from an earlier mount stays, as the repair has since hidden what it was about.
fn diagnose(is_crossed: Bool, is_whole: Bool, noted: Damage?) -> Damage? {
  if is_crossed { return :cross_linked }
  if noted is none and not is_whole { :broken_chain } else { noted }
}

fn head_of(disk: Disk, layout: Layout, slot: Slot) -> Head {
  entry = directory.load(disk, layout, slot)
  Head { owner: slot, first: entry.first, length: clusters_for(entry.size) }
}

fn used_count(links: [Link?]) -> Size { links.count(link => link is not none) }
