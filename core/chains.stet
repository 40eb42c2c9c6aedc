// A mounted disk's free clusters. Each call takes time in proportion to the chain that it's about.
import ./disk { Disk }
import ./fat { Link }
import ./layout { Cluster, Layout }
import ./links { Hop }

// `free` is a stack of the clusters that have no link. `chain` is the one that was last allocated
// or released, and `hops` is the same in the table's order. Those two are kept to reuse their
// memory.
pub type Chains {
  pub readonly free: List<Cluster>,
  pub readonly chain: List<Cluster> = [],
  pub readonly hops: List<Hop> = [],
}

// The free clusters come highest first, so that the lowest are used first.
pub fn Chains.new(take free: List<Cluster>) -> Chains { Chains { free } }

pub fn free_clusters_of(found: [Link?]) -> List<Cluster> {
  var free = List<Cluster>()
  for cluster, link in reverse found {
    if link is none { free.push(u32(cluster)) }
  }

  free
}

// Makes a chain of free clusters. It has yet to be recorded in the tables.
pub fn Chains.allocate(edit self, count: Size) {
  require count <= @free.size

  claim @chain.size == count
  claim every cluster in @chain { (old @free).has(cluster) }

  rest = @free.size - count
  @chain.clear()
  for cluster in reverse @free[rest..] { @chain.push(cluster) }
  @free.truncate(rest)
  links.sort_hops(@chain, edit @hops)
}

// Frees the chain that starts here, which the sweep has made sure ends. That has yet to be
// recorded.
pub fn Chains.release(edit self, disk: Disk, layout: Layout, first: Cluster?) {
  @chain.clear()
  var next = first
  while next is some(cluster) {
    next = links.next_after(disk, layout, cluster)
    links.prefetch(disk, layout, cluster)
    @chain.push(cluster)
  }

  for cluster in reverse @chain { @free.push(cluster) }
  links.sort_hops(@chain, edit @hops)
}

pub spec fn are_distinct(clusters: [Cluster]) -> Bool {
  every i in 0..clusters.size {
    every j in 0..i { clusters[i] != clusters[j] }
  }
}
