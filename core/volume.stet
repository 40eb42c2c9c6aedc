// A mounted disk's letters and free space.
//
// Every change keeps one thing true between any two writes: each entry in the directory leads to a
// chain that's whole in both tables, and to its text. So a chain is recorded before its entry is
// written, and is freed only once its entry is gone. The worst that an ejection can leave is a
// chain with no entry, which the next mount reclaims.

import crc
import ./catalog { Catalog }
import ./chains { Chains }
import ./directory { Damage, Entry, contents_on, has_letter, max_name_size }
import ./disk { Disk }
import ./links
import ./layout { Cluster, Layout, Slot, cluster_size, clusters_for }
import ./names { Key }
import ./problem { Problem }
import ./rules { is_in_order }
import ./texts { data_on, is_cluster_unchanged }

pub data Volume { layout: Layout, chains: Chains, catalog: Catalog }

// A letter's name, its size in bytes when it was saved, and any damage that a mount has found.
pub data Listing { name: Text, size: Size, damage: Damage? = none }

pub fn Volume.save(edit self, edit disk: Disk, name: Str, text: [u8]) fails Problem {
  // The text goes first, then one table, then the other, and then the entry.
  claim before links.store(_, _, twin, _, _) {
    texts.store returned _ and (twin == :first or links.store(twin: :first) returned _)
  }

  claim before directory.store(_, _, _, _) { links.store(twin: :second) returned _ }
  claim if succeeds { directory.store returned _ }

  // The old chain isn't freed while the directory still leads to it.
  claim before Chains.release(_, _, _, _) { directory.store returned _ }

  // However it ends, it has only written to clusters that were free.
  claim every cluster in 0..old @layout.cluster_count {
    (old @chains).free.has(u32(cluster))
      or is_cluster_unchanged(data_on(old disk, old @layout), data_on(disk, old @layout), cluster)
  }

  if not (1 <= name.size <= max_name_size) { fail :bad_name }
  if clusters_for(text.size) > @chains.free.size { fail :disk_full }
  key = Key.of(name)
  @catalog.names.prefetch(key)
  @prefetch_free(disk, 3)
  checksum = crc.crc32(0, text)
  found = @find(disk, key)
  slot = found else @catalog.next_vacant(@layout) else fail :directory_full
  replaced = if found is none { none } else { directory.load(disk, @layout, slot).first }

  @chains.allocate(clusters_for(text.size))
  texts.store(edit disk, @layout, @chains.chain, text)
  links.record(edit disk, @layout, slot, @chains)

  // This one write turns the old letter into the new one.
  first = @chains.chain.first()
  directory.store(edit disk, @layout, slot, Entry { name, first, size: u32(text.size), checksum })
  if found is none {
    @catalog.add(disk, @layout, key, first)
  } else {
    @catalog.update(key, slot, first)
  }

  @release(edit disk, replaced)
  @prefetch_free(disk, 0)
}

pub fn Volume.delete(edit self, edit disk: Disk, name: Str) fails Problem {
  claim before Chains.release(_, _, _, _) { directory.store returned _ }
  claim disk.matches(old disk, old @layout.data_start(), old @layout.sector_count)

  key = Key.of(name)
  slot = @find(disk, key) else fail :not_found
  first = directory.load(disk, @layout, slot).first
  directory.store(edit disk, @layout, slot, none)
  @catalog.remove(key, slot)
  @release(edit disk, first)
}

pub fn Volume.read(self, disk: Disk, name: Str) -> List<u8> fails Problem {
  entry = @entry_of(disk, name)
  text = texts.load(disk, @layout, entry)
  @prefetch_free(disk, 2)
  if text.size != entry.size or crc.crc32(0, text) != entry.checksum { fail :damaged }
  text
}

pub fn Volume.salvage(self, disk: Disk, name: Str) -> List<u8> fails Problem {
  texts.load(disk, @layout, @entry_of(disk, name))
}

fn Volume.find(self, disk: Disk, key: Key) -> Slot? {
  if @catalog.names.guess(@layout, key) is some((slot, first)) {
    directory.prefetch(disk, @layout, slot)
    links.prefetch_next(disk, @layout, first)
    @prefetch_free(disk, 4)
  }

  @catalog.names.find(disk, @layout, key)
}

// The text's start is fetched at the same time as the entry.
fn Volume.entry_of(self, disk: Disk, name: Str) -> Entry fails Problem {
  key = Key.of(name)
  @catalog.names.prefetch(key)
  @prefetch_free(disk, 1)
  if @catalog.names.guess(@layout, key) is some((slot, first)) {
    directory.prefetch(disk, @layout, slot)
    texts.prefetch_start(disk, @layout, first)
  }

  directory.load(disk, @layout, @catalog.names.find(disk, @layout, key) else fail :not_found)
}

pub fn Volume.list(self, disk: Disk) -> List<Listing> {
  @catalog.with_sorted(disk, @layout, slots => {
    slots.map(slot => listing_of(directory.load(disk, @layout, slot)))
  })
}

pub fn list_damaged(disk: Disk, layout: Layout, slots: [Slot]) -> List<Listing> {
  proved require layout.fits(disk),
    every slot in slots { has_letter(contents_on(disk, layout), slot) }

  var listings = List<Listing>()
  for slot in slots {
    entry = directory.load(disk, layout, slot)
    if entry.damage is not none { listings.push(listing_of(entry)) }
  }

  listings.sort_by(listing => listing.name[..])
  listings
}

fn listing_of(entry: Entry) -> Listing {
  name = entry.name.utf8() else panic("a name is checked before it's filed")
  Listing { name, size: entry.size, damage: entry.damage }
}

// Frees the chain of an entry that's no longer in the directory.
fn Volume.release(edit self, edit disk: Disk, first: Cluster?) {
  @chains.release(disk, @layout, first)
  links.record(edit disk, @layout, none, @chains)
}

// Starts to fetch the cluster at this place in the next chain to be allocated. It's called, with a
// different place each time, wherever memory would otherwise be idle or fetching a single line.
inline fn Volume.prefetch_free(self, disk: Disk, place: Size) {
  texts.prefetch(disk, @layout, @chains.free.get(@chains.free.size - 1 - place), cluster_size)
}

// Whether its catalog agrees with the disk's directory. That holds even after an ejection.
pub spec fn Volume.knows(self, disk: Disk) -> Bool {
  @layout.fits(disk) and @catalog.agrees_with(contents_on(disk, @layout))
}

pub spec fn Volume.is_mounted_on(self, disk: Disk) -> Bool {
  @knows(disk) and is_in_order(disk, @layout, @chains.free)
}
