// A letter's text as it's stored: in the sectors of its chain, in order, padded with zeros.
//
// A chain's clusters are scattered, and most of the time goes in waiting for them to come from
// memory. So each is fetched while the one before it is copied.
import ./directory { Entry }
import ./disk { Disk, sector_size }
import ./layout { Cluster, Layout, cluster_size, clusters_for, sectors_per_cluster }
import ./links

// Starts to fetch the sectors of a cluster that the next `size` bytes of a text reach.
pub inline fn prefetch(disk: Disk, layout: Layout, cluster: Cluster?, size: Int) {
  number = layout.data_sector(cluster else return, 0)
  disk.sectors.prefetch(number)
  if size > sector_size { disk.sectors.prefetch(number + 1) }
}

// Starts to fetch what `load` reads first.
pub inline fn prefetch_start(disk: Disk, layout: Layout, first: Cluster) {
  links.prefetch_next(disk, layout, first)
  prefetch(disk, layout, first, cluster_size)
}

pub simd fn store(edit disk: Disk, layout: Layout, chain: [Cluster], text: [u8]) {
  require chain.size == clusters_for(text.size)

  claim every cluster in 0..layout.cluster_count {
    chain.has(u32(cluster)) or is_cluster_unchanged(layout, old disk, disk, cluster)
  }

  prefetch(disk, layout, chain.first(), text.size)
  for at, cluster in chain {
    rest = text[at * cluster_size..]
    prefetch(disk, layout, chain.get(at + 1), rest.size - cluster_size)
    number = layout.data_sector(cluster, 0)
    store_sector(edit disk, number, rest)
    if rest.size > sector_size { store_sector(edit disk, number + 1, rest[sector_size..]) }
  }
}

// Writes as much of the text as fits in a sector.
inline fn store_sector(edit disk: Disk, number: Size, text: [u8]) {
  disk.rewrite(number, (edit sector) => {
    if text.size >= sector_size {
      for at in 0..sector_size { sector[at] = text[at] }
    } else {
      sector[..text.size].copy_from(text)
      sector[text.size..].fill(0)
    }
  })
}

// Returns as much of a letter's text as its chain holds.
pub simd fn load(disk: Disk, layout: Layout, entry: Entry) -> List<u8> {
  size = Int(entry.size)
  var text = List<u8>(), next = entry.first

  // A damaged letter's size may be far more than its chain holds.
  if entry.damage is none { text.reserve_exact(size) }
  while next is some(cluster) {
    next = links.next_after(disk, layout, cluster)
    prefetch(disk, layout, next, size - text.size - cluster_size)
    for part in 0..sectors_per_cluster {
      text.extend(disk.sectors[layout.data_sector(cluster, part)].first_items(size - text.size))
    }
  }

  text
}

pub spec fn is_cluster_unchanged(layout: Layout, earlier: Disk, later: Disk, cluster: Int) -> Bool {
  start = layout.data_start() + cluster * sectors_per_cluster
  later.matches(earlier, start, start + sectors_per_cluster)
}
