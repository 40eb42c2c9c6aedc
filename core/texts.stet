// A letter's text as it's stored: in the sectors of its chain, in order, padded with zeros.
import ./disk { Disk, blank_sector, sector_size }
import ./layout { Cluster, Layout, cluster_size, clusters_for, sectors_per_cluster }

// Returns the sector that holds the text's byte at this offset.
fn sector_at(layout: Layout, chain: [Cluster], offset: Size) -> Size {
  layout.data_sector(chain[offset / cluster_size], offset / sector_size % sectors_per_cluster)
}

pub fn store(edit disk: Disk, layout: Layout, chain: [Cluster], text: [u8]) {
  require chain.size == clusters_for(text.size)

  claim every cluster in 0..layout.cluster_count {
    chain.has(u32(cluster)) or is_cluster_unchanged(layout, old disk, disk, cluster)
  }

  for offset in 0..text.size by sector_size {
    piece = text[offset..].first_items(sector_size)
    var sector = blank_sector
    sector[..piece.size].copy_from(piece)
    disk.write(sector_at(layout, chain, offset), sector)
  }
}

// Returns as much of a text of this size as the chain holds.
pub fn load(disk: Disk, layout: Layout, chain: [Cluster], size: Size) -> List<u8> {
  held = min(size, chain.size * cluster_size)
  var text = List<u8>()
  text.reserve(held)
  for offset in 0..held by sector_size {
    text.extend(disk.sectors[sector_at(layout, chain, offset)].first_items(held - offset))
  }

  text
}

pub spec fn is_cluster_unchanged(layout: Layout, earlier: Disk, later: Disk, cluster: Int) -> Bool {
  start = layout.data_start() + cluster * sectors_per_cluster
  later.matches(earlier, start, start + sectors_per_cluster)
}
