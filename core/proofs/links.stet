// Why sorting a chain's hops loses none, and why storing them a sector at a time stores them all.
part of links

// How many of the chain's first `count` clusters are below this one.
spec fn count_below(chain: [Cluster], cluster: Int, count: Int) -> Int {
  require 0 <= count <= chain.size
  claim 0 <= result <= count

  if count == 0 { return 0 }
  count_below(chain, cluster, count - 1) + if chain[count - 1] < cluster { 1 } else { 0 }
}

spec fn rank(chain: [Cluster], at: Int) -> Int {
  require 0 <= at < chain.size

  count_below(chain, chain[at], chain.size)
}

proof fn higher_has_more_below(chain: [Cluster], at: Int, higher: Int, count: Int) {
  require 0 <= at < chain.size, chain[at] < higher, 0 <= count <= chain.size
  claim count_below(chain, chain[at], count) + (if at < count { 1 } else { 0 })
    <= count_below(chain, higher, count)

  if count > 0 { higher_has_more_below(chain, at, higher, count - 1) }
}

proof fn ranks_are_places(chain: [Cluster]) {
  require are_distinct(chain)
  claim every at in 0..chain.size { rank(chain, at) < chain.size }
  claim every i in 0..chain.size {
    every j in 0..i { rank(chain, i) != rank(chain, j) }
  }

  claim every place in 0..chain.size {
    any at in 0..chain.size { rank(chain, at) == place }
  }

  prove every at in 0..chain.size { rank(chain, at) < chain.size } by {
    higher_has_more_below(chain, at, 1 << 32, chain.size)
  }

  prove every i in 0..chain.size {
    every j in 0..chain.size {
      if chain[i] < chain[j] { rank(chain, i) < rank(chain, j) }
    }
  } by {
    higher_has_more_below(chain, i, chain[j], chain.size)
  }

  ranks = range_list(0, chain.size).map(at => rank(chain, at))
  pigeonhole_in_range(ranks, place => place, 0, chain.size)
}

proof fn sealing_keeps_run(
  was: Sector,
  unsealed: Sector,
  sealed: Sector,
  owner: Slot?,
  hops: [Hop],
  from: Int,
  to: Int,
) {
  require every at in 0..508 { sealed[at] == unsealed[at] }
  claim if has_run(was, unsealed, owner, hops, from, to) {
    has_run(was, sealed, owner, hops, from, to)
  }

  fat.words_are_kept(unsealed, sealed)
}

proof fn one_sector_is_stored(
  was: [Sector],
  earlier: [Sector],
  now: [Sector],
  first: [Sector],
  owner: Slot?,
  hops: [Hop],
  from: Int,
  to: Int,
) {
  spec index = source_of(hops[from]) / 63

  require 0 <= from < to <= hops.size, now.size == earlier.size, are_usable(hops, earlier.size * 63)
  require now == earlier.with_item_at(index, now[index]),
    has_run(earlier[index], now[index], owner, hops, from, to)
  require keeps_others(was, earlier, hops), has_hops(earlier, owner, hops, from)

  claim keeps_others(was, now, hops)
  claim has_hops(now, owner, hops, to)
  claim if has_seals(earlier, first, hops, from)
      and now[index].load_le32(508) == first[index].load_le32(508) {
    has_seals(now, first, hops, to)
  }

  prove every cluster in 0..now.size * 63 {
    word_at(now, cluster) == word_at(earlier, cluster)
      or any at in from..to { source_of(hops[at]) == cluster }
  }
}

proof fn hops_are_usable(chain: [Cluster], hops: [Hop], count: Int) {
  require are_distinct(chain), are_hops_of(chain, hops), every cluster in chain { cluster < count }
  claim are_usable(hops, count)
}

proof fn others_are_kept(was: [Sector], now: [Sector], chain: [Cluster], hops: [Hop]) {
  require keeps_others(was, now, hops), are_hops_of(chain, hops)
  claim now.size == was.size and every cluster in 0..was.size * 63 {
    is_on(chain, cluster) or word_at(now, cluster) == word_at(was, cluster)
  }
}

proof fn chain_is_recorded(
  table: [Sector],
  count: Int,
  owner: Slot?,
  chain: [Cluster],
  hops: [Hop],
) {
  require 0 <= count <= min(table.size * 63, nothing), every cluster in chain { cluster < count }
  require owner != nothing, are_hops_of(chain, hops), has_hops(table, owner, hops, hops.size)
  claim is_recorded(links_of(table, count), owner, chain)

  prove every at, cluster in chain {
    word_at(table, cluster) == word_for(owner, hop_for(chain, at))
  }
}

proof fn twins_agree(was: [Sector], first: [Sector], second: [Sector], owner: Slot?, hops: [Hop]) {
  require keeps_others(was, first, hops), has_hops(first, owner, hops, hops.size)
  require keeps_others(was, second, hops), has_hops(second, owner, hops, hops.size)
  require has_seals(second, first, hops, hops.size)
  claim first == second

  prove first.size == was.size and second.size == was.size
  prove every cluster in 0..was.size * 63 { word_at(first, cluster) == word_at(second, cluster) }
  prove every index in 0..was.size { first[index] == second[index] } by {
    prove every place in 0..63 {
      word_in(first[index], place) == word_in(second[index], place)
    } by {
      prove word_at(first, index * 63 + place) == word_at(second, index * 63 + place)
    }

    fat.words_make_sector(first[index], second[index])
  }
}
