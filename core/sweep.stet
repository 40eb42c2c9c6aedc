// The mount's sweep, which decides which clusters each letter keeps. It builds a new table from the
// chains that the directory leads to, so whatever it doesn't reach is free. No cluster is kept
// twice, so its time is in proportion to the number of clusters and letters.
import ./fat { Link }
import ./layout { Cluster, Slot }

// What the directory says about a letter's chain.
pub data Head { owner: Slot, first: Cluster?, length: Size }

// The clusters that a letter keeps. It's whole if they're just the chain that the entry describes.
pub data Kept { chain: List<Cluster>, is_whole: Bool }

// The new table, and what each head keeps.
pub data Swept { links: List<Link?>, kept: List<Kept> }

pub fn sweep(found: [Link?], heads: [Head]) -> Swept {
  var links = List<Link?>.filled(found.size, none), kept = List<Kept>()
  for head in heads { kept.push(keep_chain(found, head, edit links)) }
  Swept { links, kept }
}

// Copies a chain from the table that was found to the new one. It stops before a cluster that's
// off the disk, free, another letter's, already kept or one too many.
fn keep_chain(found: [Link?], head: Head, edit links: [Link?]) -> Kept {
  require links.size == found.size

  var chain = List<Cluster>(), next = head.first
  while chain.size < head.length and next is some(cluster) and cluster < found.size {
    link = found[cluster] else break
    if link.owner != head.owner or links[cluster] is not none { break }

    if chain.last() is some(last) { links[last] = Link { owner: head.owner, next: cluster } }
    links[cluster] = Link { owner: head.owner, next: none }
    chain.push(cluster)
    next = link.next
  }

  is_whole = chain.size == head.length and next is none
  Kept { chain, is_whole }
}

// Says for each head whether its chain shares a cluster with another's.
//
// A walk stops at the first cluster that has been visited, since the rest of the way has been too.
// It only marks that cluster's visitor, but any other letter further on has already met that one.
pub fn find_cross_links(found: [Link?], heads: [Head]) -> List<Bool> {
  var is_crossed = List.filled(heads.size, false), visitors = List<Size?>.filled(found.size, none)
  for walker, head in heads {
    var next = head.first
    while next is some(cluster) and cluster < found.size {
      link = found[cluster] else break
      if visitors[cluster] is some(visitor) {
        if visitor != walker {
          is_crossed[visitor] = true
          is_crossed[walker] = true
        }

        break
      }

      visitors[cluster] = walker
      next = link.next
    }
  }

  is_crossed
}
