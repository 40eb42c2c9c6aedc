// The mount's sweep, which decides which clusters each letter keeps. It builds a new table from the
// chains that the directory leads to, so whatever it doesn't reach is free. No cluster is kept
// twice, so its time is in proportion to the number of clusters and letters.
import ./fat { Link }
import ./layout { Cluster, Slot }

// What the directory says about a letter's chain.
pub data Head { owner: Slot, first: Cluster?, length: Size }

// The new table, and for each head, the clusters that it keeps.
pub data Swept { links: List<Link?>, chains: List<List<Cluster>> }

pub fn sweep(found: [Link?], heads: [Head]) -> Swept {
  var links = List<Link?>.filled(found.size, none), chains = List<List<Cluster>>()
  for head in heads { chains.push(keep_chain(found, head, edit links)) }
  Swept { links, chains }
}

// Copies a chain from the table that was found to the new one, and returns its clusters. It stops
// before a cluster that's off the disk, free, another letter's, already kept or one too many.
fn keep_chain(found: [Link?], head: Head, edit links: [Link?]) -> List<Cluster> {
  require links.size == found.size

  var chain = List<Cluster>(), next = head.first
  while chain.size < head.length and next is some(cluster) and cluster < found.size {
    link = found[cluster] else break
    if link.owner != head.owner or links[cluster] is not none { break }

    if chain.last() is some(last) { links[last] = Link { owner: head.owner, next: cluster } }
    links[cluster] = Link { owner: head.owner, next: none }
    chain.push(cluster)
    next = link.next
  }

  chain
}
