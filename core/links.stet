// Reads and changes a mounted disk's links where they lie. The tables aren't copied into memory.
import ./disk { Disk }
import ./fat { link_size, nothing }
import ./layout { Cluster, Layout, Slot, Twin, links_per_sector }
import ./seal { seal_sector, sector_seal_at }

// A cluster and the one after it in its chain. The first is in the high half, so hops sort by it.
pub type Hop = u64

// A chain up to this long is sorted in one vector.
const short_chain = 16

fn index_of(cluster: Cluster) -> Size { Int(cluster / links_per_sector) }
fn offset_of(cluster: Cluster) -> Size { Int(cluster % links_per_sector) * link_size }
fn cluster_of(hop: Hop) -> Cluster { u32(hop >> 32) }

fn hop_at(chain: [Cluster], at: Size) -> Hop {
  u64(chain[at]) << 32 | u64(chain.get(at + 1) else nothing)
}

pub fn next_after(disk: Disk, layout: Layout, cluster: Cluster) -> Cluster? {
  sector = disk.sectors[layout.table_sector(:first, index_of(cluster))]
  next = sector.load_le32(offset_of(cluster) + 4)
  if next == nothing { none } else { next }
}

pub inline fn prefetch_next(disk: Disk, layout: Layout, cluster: Cluster) {
  disk.sectors[layout.table_sector(:first, index_of(cluster))].prefetch(offset_of(cluster))
}

// Starts to fetch what `store` will touch for this cluster.
pub inline fn prefetch(disk: Disk, layout: Layout, cluster: Cluster) {
  disk.sectors.prefetch(layout.table_sector(:first, index_of(cluster)))
  twin = disk.sectors[layout.table_sector(:second, index_of(cluster))]
  twin.prefetch(offset_of(cluster))
  twin.prefetch(sector_seal_at)
}

// Lists a chain's hops in the order of the table.
pub simd fn sort_hops(chain: [Cluster], edit hops: List<Hop>) {
  hops.clear()
  hops.grow_to(chain.size, 0)
  if chain.size > short_chain {
    for at in 0..chain.size { hops[at] = hop_at(chain, at) }
    hops.sort()
    return
  }

  // A cluster's place is the number of lower ones, which takes no branch to count.
  var row = [nothing; short_chain]
  for at, cluster in chain { row[at] = cluster }
  for at, cluster in chain {
    var place: u32 = 0
    for k in 0..short_chain { place += u32(row[k] < cluster) }
    hops[place] = hop_at(chain, at)
  }
}

// Links these clusters for their owner, or frees them if there's none, with one write for each
// sector. The second table takes its checksums from the first, so that has to be written first.
pub fn store(edit disk: Disk, layout: Layout, twin: Twin, owner: Slot?, hops: [Hop]) {
  claim disk.matches(old disk, layout.directory_start(), layout.sector_count)

  var at: Size = 0
  while at < hops.size {
    index = index_of(cluster_of(hops[at]))
    first_seal = disk.sectors[layout.table_sector(:first, index)].load_le32(sector_seal_at)
    disk.rewrite(layout.table_sector(twin, index), (edit sector) => {
      while at < hops.size and index_of(cluster_of(hops[at])) == index {
        link = if owner is some(slot) { hops[at] <<% 32 | u64(slot) } else { ~u64(0) }
        sector.store_le64(offset_of(cluster_of(hops[at])), link)
        at += 1
      }

      match twin {
        :first => seal_sector(edit sector, u32(index))
        :second => sector.store_le32(sector_seal_at, first_seal)
      }
    })
  }
}
