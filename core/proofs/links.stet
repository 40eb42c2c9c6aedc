// Why sorting a chain's hops loses none, and why storing them a sector at a time stores them all.
part of links

// How many of the chain's first `count` clusters are below this one.
spec fn count_below(chain: [Cluster], cluster: Int, count: Int) -> Int {
  require 0 <= count <= chain.size
  claim 0 <= result <= count

  if count == 0 { return 0 }
  count_below(chain, cluster, count - 1) + if chain[count - 1] < cluster { 1 } else { 0 }
}

spec fn rank(chain: [Cluster], at: Int) -> Int {
  require 0 <= at < chain.size

  count_below(chain, chain[at], chain.size)
}

proof fn ranks_are_places(chain: [Cluster]) {
  require are_distinct(chain)
  claim every at in 0..chain.size { rank(chain, at) < chain.size }
  claim every i in 0..chain.size {
    every j in 0..i { rank(chain, i) != rank(chain, j) }
  }

  claim every place in 0..chain.size {
    any at in 0..chain.size { rank(chain, at) == place }
  }

  ranks = range_list(0, chain.size).map(at => rank(chain, at))
  pigeonhole_in_range(ranks, place => place, 0, chain.size)
}

proof fn sealing_keeps_run(
  was: Sector,
  unsealed: Sector,
  sealed: Sector,
  owner: Slot?,
  hops: [Hop],
  from: Int,
  to: Int,
) {
  require every at in 0..508 { sealed[at] == unsealed[at] }
  claim if has_run(was, unsealed, owner, hops, from, to) {
    has_run(was, sealed, owner, hops, from, to)
  }
}

proof fn hops_are_usable(chain: [Cluster], hops: [Hop], count: Int) {
  require are_distinct(chain), are_hops_of(chain, hops), every cluster in chain { cluster < count }
  claim are_usable(hops, count)
}

proof fn chain_is_recorded(
  table: [Sector],
  count: Int,
  owner: Slot?,
  chain: [Cluster],
  hops: [Hop],
) {
  require 0 <= count <= min(table.size * 63, nothing), every cluster in chain { cluster < count }
  require owner != nothing, are_hops_of(chain, hops), has_hops(table, owner, hops, hops.size)
  claim is_recorded(links_of(table, count), owner, chain)

  prove every at, cluster in chain {
    word_at(table, cluster) == word_for(owner, hop_for(chain, at))
  }
}

proof fn twins_agree(was: [Sector], first: [Sector], second: [Sector], owner: Slot?, hops: [Hop]) {
  require keeps_others(was, first, hops), has_hops(first, owner, hops, hops.size)
  require keeps_others(was, second, hops), has_hops(second, owner, hops, hops.size)
  require has_seals(second, first, hops, hops.size)
  claim first == second

  prove every index in 0..was.size { first[index] == second[index] } by {
    prove every place in 0..63 {
      word_in(first[index], place) == word_in(second[index], place)
    } by {
      prove word_at(first, index * 63 + place) == word_at(second, index * 63 + place)
    }

    fat.words_make_sector(first[index], second[index])
  }
}
