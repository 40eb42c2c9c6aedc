// A letter's text as it's stored: in the sectors of its chain, in order, padded with zeros.
//
// A chain's clusters are scattered, and most of the time goes in waiting for them to come from
// memory. So each is fetched while the one before it is copied.
part proofs/texts

import ./chains { are_distinct, chain_from, is_on, is_path }
import ./directory { Entry }
import ./disk { Disk, Sector, sector_size }
import ./fat { links_on }
import ./layout { Cluster, Layout, cluster_size, clusters_for, sectors_per_cluster }
import ./links
import ./problem { Problem }

// Starts to fetch the sectors of a cluster that the next `size` bytes of a text reach.
pub inline fn prefetch(disk: Disk, layout: Layout, cluster: Cluster?, size: Int) {
  proved require if cluster is some(number) { number < layout.cluster_count }
  claim never panics

  number = layout.data_sector(cluster else return, 0)
  disk.sectors.prefetch(number)
  if size > sector_size { disk.sectors.prefetch(number + 1) }
}

// Starts to fetch what `load` reads first.
pub inline fn prefetch_start(disk: Disk, layout: Layout, first: Cluster) {
  proved require layout.fits(disk), first < layout.cluster_count

  links.prefetch_next(disk, layout, first)
  prefetch(disk, layout, first, cluster_size)
}

pub simd fn store(edit disk: Disk, layout: Layout, chain: [Cluster], text: [u8]) fails Problem {
  require chain.size == clusters_for(text.size)

  proved require layout.fits(disk),
    are_distinct(chain),
    every cluster in chain { cluster < layout.cluster_count }
  claim fails or disk.is_still_in(old disk)
  claim layout.changes_only(old disk, disk, :clusters)
  claim if fails { fails :ejected and disk.is_ejected() }
  claim differ_only_on(chain, data_on(old disk, layout), data_on(disk, layout))
  claim if succeeds { text_in(data_on(disk, layout), chain, text.size) == text }

  prefetch(disk, layout, chain.first(), text.size)
  for at, cluster in chain {
    // The clusters are distinct, so no later write disturbs what's been stored.
    invariant has_start(data_on(disk, layout), chain, text, at * 1024)

    rest = text[at * cluster_size..]
    prefetch(disk, layout, chain.get(at + 1), rest.size - cluster_size)
    spec earlier = data_on(disk, layout)
    store_sector(edit disk, layout, cluster, 0, rest)
    proof piece_is_added(earlier, data_on(disk, layout), chain, text, at, 0)
    spec half = data_on(disk, layout)
    if rest.size > sector_size {
      store_sector(edit disk, layout, cluster, 1, rest[sector_size..])
      proof piece_is_added(half, data_on(disk, layout), chain, text, at, 1)
    }
  }
}

// Writes as much of the text as fits in one sector of a cluster.
inline fn store_sector(edit disk: Disk, layout: Layout, cluster: Cluster, part: Size, text: [u8])
    fails Problem {
  spec index = cluster * 2 + part

  proved require layout.fits(disk), cluster < layout.cluster_count, part < 2
  claim fails or disk.is_still_in(old disk)
  claim layout.changes_only(old disk, disk, :clusters)
  claim if fails {
    fails :ejected and disk.is_ejected() and disk.sectors == old disk.sectors
  }

  claim if succeeds {
    is_written(data_on(old disk, layout), data_on(disk, layout), index, text)
  }

  disk.rewrite(layout.data_sector(cluster, part), (edit sector) => {
    if text.size >= sector_size {
      for at in 0..sector_size { sector[at] = text[at] }
    } else {
      sector[..text.size].copy_from(text)
      sector[text.size..].fill(0)
    }
  })
}

// Returns as much of a letter's text as its chain holds.
pub simd fn load(disk: Disk, layout: Layout, entry: Entry) -> List<u8> {
  spec table = links_on(disk, layout)
  spec chain = chain_from(table, entry.first)

  proved require layout.fits(disk), is_path(table, entry.first, chain)
  claim terminates
  claim result == text_in(data_on(disk, layout), chain, min(Int(entry.size), chain.size * 1024))

  size = Int(entry.size)
  var text = List<u8>(), next = entry.first

  // A damaged letter's size may be far more than its chain holds.
  if entry.damage is none { text.reserve_exact(size) }
  spec var done = 0
  while next is some(cluster) {
    invariant 0 <= done <= chain.size and next == chain.get(done)
    invariant text.size == min(size, done * 1024)
      and has_start(data_on(disk, layout), chain, text, text.size)
    decreases chain.size - done

    next = links.next_after(disk, layout, cluster)
    prefetch(disk, layout, next, size - text.size - cluster_size)
    for part in 0..sectors_per_cluster {
      invariant text.size == min(size, done * 1024 + part * 512)
        and has_start(data_on(disk, layout), chain, text, text.size)

      text.extend(disk.sectors[layout.data_sector(cluster, part)].first_items(size - text.size))
      prove disk.sectors[layout.data_sector(cluster, part)]
        == data_on(disk, layout)[cluster * 2 + part]
    }

    spec done += 1
  }

  text
}

// The claims about texts are written in these terms.

// The clusters' sectors, two for each.
pub spec fn data_on(disk: Disk, layout: Layout) -> [Sector] { layout.sectors_in(disk, :clusters) }

// The first `size` bytes of a chain's clusters.
pub spec fn text_in(sectors: [Sector], chain: [Cluster], size: Int) -> [u8] {
  opaque

  require size >= 0
  claim result.size == size and every at in 0..size { result[at] == byte_in(sectors, chain, at) }

  range_list(0, size).map(at => byte_in(sectors, chain, at))
}

spec fn byte_in(sectors: [Sector], chain: [Cluster], at: Int) -> u8 {
  opaque

  require at >= 0

  cluster = chain.get(at / 1024) else return 0
  sector = sectors.get(cluster * 2 + at % 1024 / 512) else return 0
  sector[at % 512]
}

pub spec fn is_cluster_unchanged(earlier: [Sector], later: [Sector], cluster: Int) -> Bool {
  opaque
  later.get(cluster * 2) == earlier.get(cluster * 2)
    and later.get(cluster * 2 + 1) == earlier.get(cluster * 2 + 1)
}

pub spec fn differ_only_on(chain: [Cluster], earlier: [Sector], later: [Sector]) -> Bool {
  later.size == earlier.size
    and every index in 0..earlier.size { is_on(chain, index / 2) or later[index] == earlier[index] }
}
