// The allocation table in memory. Each call takes time in proportion to the chain that it's about.
import ./fat { Link }
import ./layout { Cluster, Slot }

// `free` is a stack of the clusters that have no link.
pub type Chains { pub readonly links: List<Link?>, free: List<Cluster> }
  claim every cluster in @free { cluster < @links.size and @links[cluster] is none }
  claim are_distinct(@free)

pub fn Chains.new(take links: List<Link?>) -> Chains {
  var free = List<Cluster>()
  for cluster, link in reverse links {
    invariant every each in free { cluster <= each < links.size and links[each] is none }

    if link is none { free.push(u32(cluster)) }
  }

  Chains { links, free }
}

pub fn Chains.free_count(self) -> Size { @free.size }

// Links free clusters into a new chain, and returns them in order.
pub fn Chains.allocate(edit self, owner: Slot, count: Size) -> List<Cluster> {
  require count <= @free_count()

  claim result.size == count and @links.size == old @links.size
  claim every cluster in result { cluster < @links.size and (old @links)[cluster] is none }

  var chain = @free.split_off(@free.size - count)
  chain.reverse()
  for at, cluster in chain { @links[cluster] = Link { owner, next: chain.get(at + 1) } }
  chain
}

// Returns the clusters of the chain that starts here. The sweep has made sure that it ends.
pub fn Chains.follow(self, first: Cluster?) -> List<Cluster> {
  var chain = List<Cluster>(), next = first
  while next is some(cluster) {
    link = @links[cluster] else panic("a swept chain never leads to a free cluster")
    chain.push(cluster)
    next = link.next
  }

  chain
}

// Frees the chain that starts here, and returns its clusters.
pub fn Chains.release(edit self, first: Cluster?) -> List<Cluster> {
  var chain = List<Cluster>(), next = first
  while next is some(cluster) {
    invariant every each in chain {
      each < @links.size and @links[each] is none and not @free.has(each)
    }

    invariant are_distinct(chain)

    link = @links[cluster].take() else panic("a swept chain never leads to a free cluster")
    chain.push(cluster)
    next = link.next
  }

  for cluster in reverse chain { @free.push(cluster) }
  chain
}

pub spec fn are_distinct(clusters: [Cluster]) -> Bool {
  every i in 0..clusters.size {
    every j in 0..i { clusters[i] != clusters[j] }
  }
}
