// A mounted disk's free clusters. Each call takes time in proportion to the chain that it's about.
part proofs/chains

import ./disk { Disk }
import ./fat { Link, links_on }
import ./layout { Cluster, Layout }
import ./links { Hop, are_hops_of }

// `free` is a stack of the clusters that have no link. `chain` is the one that was last allocated
// or released, and `hops` is the same in the table's order. Those two are kept to reuse their
// memory.
pub type Chains {
  pub readonly free: List<Cluster>,
  pub readonly chain: List<Cluster> = [],
  pub readonly hops: List<Hop> = [],
}

// The free clusters come highest first, so that the lowest are used first.
pub fn Chains.new(take free: List<Cluster>) -> Chains { Chains { free } }

pub fn free_clusters_of(found: [Link?]) -> List<Cluster> {
  proved require found.size <= 1 << 32
  claim never panics
  claim is_free_list(result, found)

  var free = List<Cluster>()
  for cluster, link in reverse found {
    invariant every each in free { cluster <= each < found.size and found[each] is none }

    if link is none { free.push(u32(cluster)) }
  }

  free
}

// Makes a chain of free clusters. It has yet to be recorded in the tables.
pub fn Chains.allocate(edit self, count: Size) {
  require count <= @free.size

  proved require are_distinct(@free)
  claim @chain.size == count
  claim every cluster in @chain { (old @free).has(cluster) }
  claim are_distinct(@chain) and are_hops_of(@chain, @hops)
  claim are_distinct(@free) and is_split(old @free, @free, @chain)

  rest = @free.size - count
  @chain.clear()
  for cluster in reverse @free[rest..] { @chain.push(cluster) }
  @free.truncate(rest)
  links.sort_hops(@chain, edit @hops)
}

// Frees the chain that starts here, which the sweep has made sure ends. That has yet to be
// recorded.
pub fn Chains.release(edit self, disk: Disk, layout: Layout, first: Cluster?) {
  spec table = links_on(disk, layout)
  spec released = chain_from(table, first)

  proved require layout.fits(disk), is_path(table, first, released), is_free_list(@free, table)
  claim terminates
  claim @chain == released and are_distinct(@chain) and are_hops_of(@chain, @hops)
  claim are_distinct(@free) and is_split(@free, old @free, @chain)
  claim @free.size == old @free.size + @chain.size

  proof path_never_repeats(table, first, released)
  @chain.clear()
  var next = first
  while next is some(cluster) {
    invariant @chain.size <= released.size and @chain == released[..@chain.size]
    invariant next == released.get(@chain.size)
    decreases released.size - @chain.size

    next = links.next_after(disk, layout, cluster)
    links.prefetch(disk, layout, cluster)
    @chain.push(cluster)
  }

  for cluster in reverse @chain { @free.push(cluster) }
  links.sort_hops(@chain, edit @hops)
}

// The number of clusters in the chain that starts here.
pub fn length_from(disk: Disk, layout: Layout, first: Cluster?) -> Size {
  spec chain = chain_from(links_on(disk, layout), first)

  proved require layout.fits(disk), is_path(links_on(disk, layout), first, chain)
  claim never panics
  claim terminates
  claim result == chain.size

  proof pigeonhole_in_range(chain, cluster => cluster, 0, layout.cluster_count)
  var length = 0, next = first
  while next is some(cluster) {
    invariant 0 <= length <= chain.size and next == chain.get(length)
    decreases chain.size - length

    next = links.next_after(disk, layout, cluster)
    length += 1
  }

  length
}

// The claims about chains are written in these terms.

pub spec fn are_distinct(clusters: [Cluster]) -> Bool {
  every i in 0..clusters.size {
    every j in 0..i { clusters[i] != clusters[j] }
  }
}

pub spec fn is_on(clusters: [Cluster], cluster: Int) -> Bool {
  any each in clusters { each == cluster }
}

// Whether the list has each cluster that has no link, once, and no other.
pub spec fn is_free_list(free: [Cluster], table: [Link?]) -> Bool {
  are_distinct(free)
    and (every cluster in free { cluster < table.size and table[cluster] is none })
    and every cluster in 0..table.size { table[cluster] is not none or is_on(free, cluster) }
}

// Whether each cluster of the whole is in just one of the parts, and those have no others.
pub spec fn is_split(whole: [Cluster], one: [Cluster], other: [Cluster]) -> Bool {
  opaque
  (every cluster in whole { is_on(one, cluster) != is_on(other, cluster) })
    and (every cluster in one { is_on(whole, cluster) })
    and every cluster in other { is_on(whole, cluster) }
}

// Whether the table leads from `first` through just these clusters, and then ends.
pub spec fn is_path(table: [Link?], first: Cluster?, chain: [Cluster]) -> Bool {
  first == chain.first() and every at, cluster in chain {
    cluster < table.size and table[cluster] is some(link) and link.next == chain.get(at + 1)
  }
}

// The same, if each of the clusters also names this owner.
pub spec fn is_chain(table: [Link?], owner: Int, first: Cluster?, chain: [Cluster]) -> Bool {
  is_path(table, first, chain)
    and every cluster in chain { table[cluster] is some(link) and link.owner == owner }
}

// The clusters that the table leads through from `first`.
pub spec fn chain_from(table: [Link?], first: Cluster?) -> [Cluster] {
  opaque
  follow(table, first, table.size)
}

spec fn follow(table: [Link?], first: Cluster?, limit: Int) -> [Cluster] {
  decreases limit

  cluster = first else return []
  if limit <= 0 or cluster >= table.size { return [] }
  [cluster] + follow(table, table[cluster]?.next, limit - 1)
}

// Whether the table leads from `first` to this cluster, through clusters that are all in use.
pub spec fn reaches(table: [Link?], first: Cluster?, cluster: Int) -> Bool {
  any steps: Steps {
    stop_after(table, first, steps.count) is some(stop) and stop == cluster
  }
}

pub spec fn run_together(table: [Link?], one: Cluster?, other: Cluster?) -> Bool {
  opaque
  any cluster in 0..table.size {
    reaches(table, one, cluster) and reaches(table, other, cluster)
  }
}

// Unlike the Int of an `any`, this one has no limit.
pub spec data Steps { count: Int }

pub spec fn stop_after(table: [Link?], first: Cluster?, steps: Int) -> Cluster? {
  claim if result is some(stop) { stop < table.size and table[stop] is not none }

  if steps <= 0 { return if_in_use(table, first) }
  last = stop_after(table, first, steps - 1) else return none
  if_in_use(table, table[last]?.next)
}

pub spec fn if_in_use(table: [Link?], next: Cluster?) -> Cluster? {
  if next is some(cluster) and cluster < table.size and table[cluster] is not none {
    cluster
  } else {
    none
  }
}
