// How a text is stored and read a sector at a time.
part of texts

// Whether the chain holds the text's first `count` bytes, or all of them if it has fewer.
spec fn has_start(sectors: [Sector], chain: [Cluster], text: [u8], count: Int) -> Bool {
  every at in 0..min(count, text.size) { byte_in(sectors, chain, at) == text[at] }
}

// Whether just this sector has changed, and starts with as much of the text as fits.
spec fn is_written(earlier: [Sector], later: [Sector], index: Int, text: [u8]) -> Bool {
  0 <= index < earlier.size
    and later.size == earlier.size
    and later == earlier.with_item_at(index, later[index])
    and every at in 0..min(512, text.size) { later[index][at] == text[at] }
}

proof fn piece_is_added(
  earlier: [Sector],
  later: [Sector],
  chain: [Cluster],
  text: [u8],
  at: Int,
  part: Int,
) {
  spec start = at * 1024 + part * 512

  require are_distinct(chain), 0 <= at < chain.size, 0 <= part < 2, start <= text.size
  require has_start(earlier, chain, text, start),
    is_written(earlier, later, chain[at] * 2 + part, text[start..])

  claim has_start(later, chain, text, start + 512)
}

// A text depends on its own clusters alone.
pub proof fn text_is_kept(earlier: [Sector], later: [Sector], chain: [Cluster], size: Int) {
  require size >= 0, every cluster in chain { is_cluster_unchanged(earlier, later, cluster) }
  claim text_in(later, chain, size) == text_in(earlier, chain, size)
}
