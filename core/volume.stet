// A mounted disk's letters and free space.
//
// Every change keeps one thing true between any two writes: each entry in the directory leads to a
// chain that's whole in both tables, and to its text. So a chain is recorded before its entry is
// written, and is freed only once its entry is gone. The worst that an ejection can leave is a
// chain with no entry, which the next mount reclaims.

import crc
import ./chains { Chains }
import ./directory { Damage, Entry, Name }
import ./disk { Disk }
import ./links
import ./layout { Cluster, Layout, Slot, clusters_for }
import ./problem { Problem }
import ./texts { is_cluster_unchanged }

// An entry, and where it is in the directory.
pub data Filed { slot: Slot, entry: Entry }

pub data Volume {
  layout: Layout,
  chains: Chains,
  letters: Map<Text, Filed>,
  vacant_slots: List<Slot>,
}

// A letter's name, its size in bytes when it was saved, and any damage that a mount has found.
pub data Listing { name: Text, size: Size, damage: Damage? = none }

pub fn Volume.save(edit self, edit disk: Disk, name: Str, text: [u8]) fails Problem {
  // The text goes first, then one table, then the other, and then the entry.
  claim before links.store(_, _, twin, _, _) {
    texts.store returned _ and (twin == :first or links.store(twin: :first) returned _)
  }

  claim before directory.store(_, _, _, _) { links.store(twin: :second) returned _ }
  claim if succeeds { directory.store returned _ }

  // The old chain isn't freed while the directory still leads to it.
  claim before Chains.release(_, _, _, _) { directory.store returned _ }

  // However it ends, it has only written to clusters that were free.
  tested claim every cluster in 0..old @layout.cluster_count {
    (old @chains).free.has(u32(cluster))
      or is_cluster_unchanged(old @layout, old disk, disk, cluster)
  }

  valid_name = Name.of(name) else fail :bad_name
  if clusters_for(text.size) > @chains.free.size { fail :disk_full }
  replaced = copy @letters.get(name)
  slot = replaced?.slot else @vacant_slots.pop() else fail :directory_full

  @chains.allocate(clusters_for(text.size))
  texts.store(edit disk, @layout, @chains.chain, text)
  @record(edit disk, slot)

  // This one write turns the old letter into the new one.
  entry = Entry {
    name: valid_name,
    first: @chains.chain.first(),
    size: u32(text.size),
    checksum: crc.crc32(0, text),
  }

  directory.store(edit disk, @layout, slot, entry)
  @letters[name] = Filed { slot, entry }

  if replaced is some(earlier) { @release(edit disk, earlier.entry) }
}

pub fn Volume.delete(edit self, edit disk: Disk, name: Str) fails Problem {
  claim before Chains.release(_, _, _, _) { directory.store returned _ }
  tested claim disk.matches(old disk, old @layout.data_start(), old @layout.sector_count)

  Filed { slot, entry } = @letters.swap_remove(name) else fail :not_found
  directory.store(edit disk, @layout, slot, none)
  @vacant_slots.push(slot)
  @release(edit disk, entry)
}

pub fn Volume.read(self, disk: Disk, name: Str) -> List<u8> fails Problem {
  Filed { entry, .. } = @letters.get(name) else fail :not_found
  text = texts.load(disk, @layout, entry)
  if text.size != entry.size or crc.crc32(0, text) != entry.checksum { fail :damaged }
  text
}

pub fn Volume.salvage(self, disk: Disk, name: Str) -> List<u8> fails Problem {
  Filed { entry, .. } = @letters.get(name) else fail :not_found
  texts.load(disk, @layout, entry)
}

pub fn Volume.list(self) -> List<Listing> { @list_where(_ => true) }

pub fn Volume.list_damaged(self) -> List<Listing> { @list_where(entry => entry.damage is not none) }

fn Volume.list_where(self, is_wanted: fn(Entry) -> Bool) -> List<Listing> {
  var listings = List<Listing>()
  for name, filed in @letters {
    entry = filed.entry
    if is_wanted(entry) {
      listings.push(Listing { name, size: entry.size, damage: entry.damage })
    }
  }

  listings.sort_by(listing => listing.name[..])
  listings
}

// Frees the chain of an entry that's no longer in the directory.
fn Volume.release(edit self, edit disk: Disk, entry: Entry) {
  @chains.release(disk, @layout, entry.first)
  @record(edit disk, none)
}

// Writes the latest chain's links to the first table, and then to the second.
fn Volume.record(self, edit disk: Disk, owner: Slot?) {
  links.store(edit disk, @layout, :first, owner, @chains.hops)
  links.store(edit disk, @layout, :second, owner, @chains.hops)
}
