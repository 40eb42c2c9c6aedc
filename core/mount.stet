// Formatting a disk, and mounting one.
import ./chains { Chains }
import ./directory { Damage }
import ./disk { Disk }
import ./fat { Link, TableChoice }
import ./label
import ./layout { Layout, Slot, clusters_for }
import ./problem { Problem }
import ./sweep { Head, Swept, find_cross_links, sweep }
import ./volume { Filed, Listing, Volume }

// What a mount found.
pub data MountReport {
  // The table that was trusted.
  table_used: TableChoice = :first,
  // Clusters that were marked as in use but that no letter kept. They're free now.
  reclaimed_clusters: Size = 0,
  // The letters whose chains this mount or an earlier one found damaged, in the order of their
  // names.
  damaged: List<Listing> = [],
  // Directory slots that were unreadable or repeated a name. Any letter in one is gone.
  lost_entries: Size = 0,
}

// The label is erased first and written last, so a half-formatted disk can't be mounted.
pub fn format(edit disk: Disk) {
  layout = Layout.of(disk.sectors.size)
  label.erase(edit disk, layout)
  fat.repair(edit disk, layout, :first, List<Link?>.filled(layout.cluster_count, none))
  directory.store_all_vacant(edit disk, layout)
  label.restore(edit disk, layout)
}

pub fn mount(edit disk: Disk) -> (Volume, MountReport) {
  layout = Layout.of(disk.sectors.size)
  if not label.is_present(disk, layout) { fail Problem.unformatted }

  table_used = fat.choose(disk, layout)
  found = fat.load(disk, layout, table_used)
  var scan = scan_directory(disk, layout)
  heads = scan.letters.map((_, filed) => head_of(filed))
  is_crossed = find_cross_links(found, heads)
  Swept { links, kept } = sweep(found, heads)

  // Each repair wipes out the signs of some damage, so all of it is noted in the directory first.
  // If the disk is ejected, the next mount then comes to the same conclusions.
  for at, verdict in kept {
    edit filed = scan.letters.value_at(at)
    damage = diagnose(is_crossed[at], verdict.is_whole, filed.entry.damage)
    if filed.entry.damage != damage {
      filed.entry.damage = damage
      directory.store(edit disk, layout, filed.slot, filed.entry)
    }
  }

  // An entry that keeps no cluster mustn't go on pointing at one.
  for at, verdict in kept {
    edit filed = scan.letters.value_at(at)
    if filed.entry.first != verdict.chain.first() {
      filed.entry.first = none
      directory.store(edit disk, layout, filed.slot, filed.entry)
    }
  }

  for slot in scan.lost_slots { directory.store(edit disk, layout, slot, none) }
  fat.repair(edit disk, layout, table_used, links)
  label.restore(edit disk, layout)

  reclaimed_clusters = used_count(found) - used_count(links)
  Scan { letters, vacant_slots, lost_slots } = take scan
  volume = Volume { layout, chains: Chains.new(links), letters, vacant_slots }
  damaged = volume.list_damaged()
  (volume, MountReport { table_used, reclaimed_clusters, damaged, lost_entries: lost_slots.size })
}

// A note from an earlier mount stays, as the repair has since hidden what it was about.
fn diagnose(is_crossed: Bool, is_whole: Bool, noted: Damage?) -> Damage? {
  if is_crossed { return :cross_linked }
  if noted is none and not is_whole { :broken_chain } else { noted }
}

fn head_of(filed: Filed) -> Head {
  Head { owner: filed.slot, first: filed.entry.first, length: clusters_for(filed.entry.size) }
}

fn used_count(links: [Link?]) -> Size { links.count(link => link is not none) }

// The lost slots are among the vacant ones, though they've yet to be cleared on the disk.
type Scan { letters: Map<Text, Filed>, vacant_slots: List<Slot>, lost_slots: List<Slot> }

fn scan_directory(disk: Disk, layout: Layout) -> Scan {
  var scan = Scan { letters: Map(), vacant_slots: [], lost_slots: [] }
  for number in 0..layout.slot_count() {
    slot = u32(number)
    match directory.load(disk, layout, slot) {
      :letter(entry) if not scan.letters.has(entry.name) => scan.letters[entry.name] = Filed {
        slot,
        entry,
      }
      :letter(_) | :unreadable => {
        scan.lost_slots.push(slot)
        scan.vacant_slots.push(slot)
      }
      :vacant => scan.vacant_slots.push(slot)
    }
  }

  // Slots are taken from the end, and the lowest should go first.
  scan.vacant_slots.reverse()
  scan
}
