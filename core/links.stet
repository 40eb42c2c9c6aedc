// Reads and changes a mounted disk's links where they lie. The tables aren't copied into memory.
part proofs/links

import ./chains { Chains, are_distinct, is_chain, is_on }
import ./disk { Disk, Sector }
import ./fat {
  Link, is_sound_table, link_size, links_of, links_on, nothing, table_on, tables_agree, word_at,
  word_in,
}
import ./layout { Cluster, Layout, Slot, Twin, links_per_sector, write_stays_in_area }
import ./problem { Problem }
import ./seal { is_sound_sector, seal_sector, sector_seal_at }

// A cluster and the one after it in its chain. The first is in the high half, so hops sort by it.
pub type Hop = u64

// A chain up to this long is sorted in one vector.
const short_chain = 16

fn index_of(cluster: Cluster) -> Size { Int(cluster / links_per_sector) }
fn offset_of(cluster: Cluster) -> Size { Int(cluster % links_per_sector) * link_size }
fn cluster_of(hop: Hop) -> Cluster { u32(hop >> 32) }

fn hop_at(chain: [Cluster], at: Size) -> Hop {
  claim result == hop_for(chain, at)

  u64(chain[at]) << 32 | u64(chain.get(at + 1) else nothing)
}

pub fn next_after(disk: Disk, layout: Layout, cluster: Cluster) -> Cluster? {
  proved require layout.fits(disk), cluster < layout.cluster_count
  claim if links_on(disk, layout)[cluster] is some(link) { result == link.next }

  sector = disk.sectors[layout.table_sector(:first, index_of(cluster))]
  next = sector.load_le32(offset_of(cluster) + 4)
  if next == nothing { none } else { next }
}

pub inline fn prefetch_next(disk: Disk, layout: Layout, cluster: Cluster) {
  proved require layout.fits(disk), cluster < layout.cluster_count
  claim never panics

  disk.sectors[layout.table_sector(:first, index_of(cluster))].prefetch(offset_of(cluster))
}

// Starts to fetch what `store` will touch for this cluster.
pub inline fn prefetch(disk: Disk, layout: Layout, cluster: Cluster) {
  disk.sectors.prefetch(layout.table_sector(:first, index_of(cluster)))
  twin = disk.sectors[layout.table_sector(:second, index_of(cluster))]
  twin.prefetch(offset_of(cluster))
  twin.prefetch(sector_seal_at)
}

// Lists a chain's hops in the order of the table.
pub simd fn sort_hops(chain: [Cluster], edit hops: List<Hop>) {
  proved require are_distinct(chain)
  claim are_hops_of(chain, hops)

  hops.clear()
  hops.grow_to(chain.size, 0)
  if chain.size > short_chain {
    for at in 0..chain.size { hops[at] = hop_at(chain, at) }
    hops.sort()
    return
  }

  // A cluster's place is the number of lower ones, which takes no branch to count.
  var row = [nothing; short_chain]
  for at, cluster in chain { row[at] = cluster }
  proof ranks_are_places(chain)
  for at, cluster in chain {
    invariant every done in 0..at { hops[rank(chain, done)] == hop_for(chain, done) }

    var place: u32 = 0
    for k in 0..short_chain {
      invariant place == count_below(chain, cluster, min(k, chain.size))

      place += u32(row[k] < cluster)
    }

    hops[place] = hop_at(chain, at)
  }
}

// Writes a chain's links to the first table and then to the second, or frees them if it has no
// owner.
pub fn record(edit disk: Disk, layout: Layout, owner: Slot?, latest: Chains) fails Problem {
  spec was = links_on(old disk, layout)
  spec chain = latest.chain

  proved require layout.fits(disk),
    owner != nothing,
    are_distinct(chain),
    are_hops_of(chain, latest.hops)
  proved require every cluster in chain { cluster < layout.cluster_count }
  proved require is_sound_table(table_on(disk, layout, :first)), tables_agree(disk, layout)
  claim fails or disk.is_still_in(old disk)
  claim layout.changes_only_tables(old disk, disk)
  claim if fails { fails :ejected and disk.is_ejected() }
  claim is_sound_table(table_on(disk, layout, :first))
  claim every cluster in 0..was.size {
    is_on(chain, cluster) or links_on(disk, layout)[cluster] == was[cluster]
  }

  claim if succeeds {
    tables_agree(disk, layout) and is_recorded(links_on(disk, layout), owner, chain)
  }

  proof hops_are_usable(chain, latest.hops, layout.cluster_count)
  store(edit disk, layout, :first, owner, latest.hops)
  store(edit disk, layout, :second, owner, latest.hops)
  proof twins_agree(
    table_on(old disk, layout, :first),
    table_on(disk, layout, :first),
    table_on(disk, layout, :second),
    owner,
    latest.hops,
  )
  proof chain_is_recorded(
    table_on(disk, layout, :first),
    layout.cluster_count,
    owner,
    chain,
    latest.hops,
  )
}

// Links these clusters for their owner, or frees them if there's none, with one write for each
// sector. The second table takes its checksums from the first, so that has to be written first.
fn store(edit disk: Disk, layout: Layout, twin: Twin, owner: Slot?, hops: [Hop]) fails Problem {
  spec was = table_on(old disk, layout, twin)

  proved require layout.fits(disk), are_usable(hops, layout.cluster_count)
  claim fails or disk.is_still_in(old disk)
  claim layout.changes_only(old disk, disk, :table(twin))
  claim if fails { fails :ejected and disk.is_ejected() }

  // Wherever it's ejected, no other cluster's link has changed, and the first table is still sound.
  claim keeps_others(was, table_on(disk, layout, twin), hops)
  claim if twin == :first and is_sound_table(was) { is_sound_table(table_on(disk, layout, twin)) }

  claim if succeeds {
    has_hops(table_on(disk, layout, twin), owner, hops, hops.size)
  }

  claim if succeeds and twin == :second {
    has_seals(table_on(disk, layout, :second), table_on(disk, layout, :first), hops, hops.size)
  }

  var at: Size = 0
  while at < hops.size {
    invariant keeps_others(was, table_on(disk, layout, twin), hops)

    invariant has_hops(table_on(disk, layout, twin), owner, hops, at)
    invariant if twin == :second {
      has_seals(table_on(disk, layout, :second), table_on(disk, layout, :first), hops, at)
    }

    at = store_sector(edit disk, layout, twin, owner, hops, at)
  }
}

// Stores the hops from this one on that are in its sector, and returns where they end.
inline fn store_sector(
  edit disk: Disk,
  layout: Layout,
  twin: Twin,
  owner: Slot?,
  hops: [Hop],
  from: Size,
) -> Size fails Problem {
  spec was = table_on(old disk, layout, twin)

  proved require layout.fits(disk), from < hops.size, are_usable(hops, layout.cluster_count)
  claim fails or disk.is_still_in(old disk)
  claim layout.changes_only(old disk, disk, :table(twin))
  claim if fails {
    fails :ejected and disk.is_ejected() and disk.sectors == old disk.sectors
  }

  claim if succeeds {
    index = source_of(hops[from]) / 63
    sector = table_on(disk, layout, twin)[index]
    table_on(disk, layout, twin) == was.with_item_at(index, sector)
      and has_run(was[index], sector, owner, hops, from, result)
      and from < result
      and if twin == :first {
        is_sound_sector(sector, u32(index))
      } else {
        sector.load_le32(508) == table_on(disk, layout, :first)[index].load_le32(508)
      }
  }

  index = index_of(cluster_of(hops[from]))
  first_seal = disk.sectors[layout.table_sector(:first, index)].load_le32(sector_seal_at)
  var end = from
  disk.rewrite(layout.table_sector(twin, index), (edit sector) => {
    end = put_run(edit sector, owner, hops, from)
    spec unsealed = sector
    match twin {
      :first => seal_sector(edit sector, u32(index))
      :second => sector.store_le32(sector_seal_at, first_seal)
    }

    proof sealing_keeps_run(was[index], unsealed, sector, owner, hops, from, end)
  })

  proof write_stays_in_area(layout, old disk, disk, :table(twin), index)
  end
}

inline fn put_run(edit sector: Sector, owner: Slot?, hops: [Hop], from: Size) -> Size {
  claim if have_one_source_each(hops) {
    from < result and has_run(old sector, sector, owner, hops, from, result)
  }

  index = index_of(cluster_of(hops[from]))
  var at = from
  while at < hops.size and index_of(cluster_of(hops[at])) == index {
    // No two hops are for one cluster, so none overwrites another's link.
    invariant if have_one_source_each(hops) { has_run(old sector, sector, owner, hops, from, at) }

    spec earlier = sector
    link = if owner is some(slot) { hops[at] <<% 32 | u64(slot) } else { ~u64(0) }
    sector.store_le64(offset_of(cluster_of(hops[at])), link)
    proof fat.one_word_changes(earlier, sector, source_of(hops[at]) % 63)
    prove word_in(sector, source_of(hops[at]) % 63) == word_for(owner, hops[at])
    at += 1
  }

  at
}

// The claims above are written in these terms.

pub spec fn is_recorded(table: [Link?], owner: Slot?, chain: [Cluster]) -> Bool {
  if owner is some(slot) { return is_chain(table, slot, chain.first(), chain) }
  every cluster in chain { cluster < table.size and table[cluster] is none }
}

spec fn source_of(hop: Hop) -> Int { hop >> 32 }

spec fn hop_for(chain: [Cluster], at: Int) -> Hop {
  opaque

  require 0 <= at < chain.size
  claim source_of(result) == chain[at] and u32.wrap(result) == (chain.get(at + 1) else nothing)

  u64(chain[at]) << 32 | u64(chain.get(at + 1) else nothing)
}

// Whether these are the chain's hops, in any order.
pub spec fn are_hops_of(chain: [Cluster], hops: [Hop]) -> Bool {
  opaque
  (every hop in hops {
    any at in 0..chain.size { hop == hop_for(chain, at) }
  }) and every at in 0..chain.size { hops.has(hop_for(chain, at)) }
}

spec fn have_one_source_each(hops: [Hop]) -> Bool {
  every one in hops {
    every other in hops { one == other or source_of(one) != source_of(other) }
  }
}

spec fn are_usable(hops: [Hop], cluster_count: Int) -> Bool {
  have_one_source_each(hops) and every hop in hops { source_of(hop) < cluster_count }
}

// A link as it's stored.
spec fn word_for(owner: Slot?, hop: Hop) -> u64 {
  opaque

  claim u32.wrap(result) == (owner else nothing)
  claim owner is none or result >> 32 == u32.wrap(hop)

  if owner is some(slot) { hop <<% 32 | u64(slot) } else { ~u64(0) }
}

// Whether the table has the links for the first `count` hops.
spec fn has_hops(table: [Sector], owner: Slot?, hops: [Hop], count: Int) -> Bool {
  opaque
  count <= hops.size and every at in 0..count {
    source_of(hops[at]) < table.size * 63
      and word_at(table, source_of(hops[at])) == word_for(owner, hops[at])
  }
}

// Whether the sectors of the first `count` hops have the checksums that they have in `first`.
spec fn has_seals(table: [Sector], first: [Sector], hops: [Hop], count: Int) -> Bool {
  opaque
  count <= hops.size and table.size == first.size and every at in 0..count {
    index = source_of(hops[at]) / 63
    index < table.size and table[index].load_le32(508) == first[index].load_le32(508)
  }
}

// Whether only the hops' links have changed, and the checksums of their sectors.
spec fn keeps_others(was: [Sector], now: [Sector], hops: [Hop]) -> Bool {
  opaque
  now.size == was.size
    and (every cluster in 0..was.size * 63 {
      word_at(now, cluster) == word_at(was, cluster)
        or any hop in hops { source_of(hop) == cluster }
    })
    and every index in 0..was.size {
      now[index].load_le32(504) == was[index].load_le32(504)
        and (now[index] == was[index] or any hop in hops { source_of(hop) / 63 == index })
    }
}

// Whether a sector has the links for this run of hops, and is otherwise as it was up to its seal.
spec fn has_run(was: Sector, now: Sector, owner: Slot?, hops: [Hop], from: Int, to: Int) -> Bool {
  0 <= from <= to <= hops.size
    and now.load_le32(504) == was.load_le32(504)
    and (every at in from..to {
      source_of(hops[at]) / 63 == source_of(hops[from]) / 63
        and word_in(now, source_of(hops[at]) % 63) == word_for(owner, hops[at])
    })
    and every place in 0..63 {
      word_in(now, place) == word_in(was, place)
        or any at in from..to { source_of(hops[at]) % 63 == place }
    }
}
