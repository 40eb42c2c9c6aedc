// Keeps the chain of a slot whose entry is lost, by giving the slot a new entry under a made-up
// name.
//
// A mount does this before it sweeps, and then treats a rescued letter like any other. A rescue is
// one write to the letter's own slot, so it needs no room. It changes no link, and takes no name
// that another slot could get, so after an ejection the remaining rescues come out just as they
// would have.
import ./directory { Entry }
import ./disk { Disk }
import ./fat { Link }
import ./layout { Cluster, Layout, Slot, cluster_size }
import ./names { Key, Names }
import ./problem { Problem }
import ./sweep { Head, sweep }

// Rescues each of these slots that has a cluster. `taken` has the names of the other letters.
pub fn rescue(edit disk: Disk, layout: Layout, taken: Names, lost_slots: [Slot]) fails Problem {
  found = fat.load(disk, layout, fat.choose(disk, layout))
  starts = find_starts(found, layout.slot_count())

  // Their sizes are lost, so each chain goes on for as long as it's the slot's own.
  heads = lost_slots.map(slot => Head { owner: slot, first: starts[slot], length: found.size })
  kept = sweep(found, heads).kept
  for at, slot in lost_slots {
    chain = kept[at].chain
    first = chain.first() else continue
    name = unused_name(disk, layout, taken, slot)
    size = u32(chain.size * cluster_size)
    entry = Entry { name, first, size, checksum: none, damage: :lost_entry }
    directory.store(edit disk, layout, slot, entry)
  }
}

// Returns each slot's lowest cluster that none of its clusters leads to, or else just its lowest.
fn find_starts(found: [Link?], slot_count: Size) -> List<Cluster?> {
  is_follower = find_followers(found)
  var starts = List<Cluster?>.filled(slot_count, none)
  for cluster, link in found {
    owner = link?.owner else continue
    if owner >= slot_count { continue }
    if starts[owner] is some(start) and (is_follower[cluster] or not is_follower[start]) {
      continue
    }

    starts[owner] = u32(cluster)
  }

  starts
}

// Says for each cluster whether one with the same owner leads to it.
fn find_followers(found: [Link?]) -> List<Bool> {
  var is_follower = List.filled(found.size, false)
  for link in found {
    next = link?.next else continue
    if next < found.size and found[next]?.owner == link?.owner { is_follower[next] = true }
  }

  is_follower
}

// A letter's name can only be in one slot's way, so all the retries are no more than the letters.
fn unused_name(disk: Disk, layout: Layout, taken: Names, slot: Slot) -> Text {
  var name = "rescued-{slot}", attempt = 1
  while taken.find(disk, layout, Key.of(name)) is not none {
    attempt += 1
    name = "rescued-{slot}-{attempt}"
  }

  name
}
