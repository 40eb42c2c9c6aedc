// The mount's sweep, which decides which clusters each letter keeps. It builds a new table from the
// chains that the directory leads to, so whatever it doesn't reach is free. No cluster is kept
// twice, so its time is in proportion to the number of clusters and letters.
part proofs/sweep

import ./chains { Steps, are_distinct, if_in_use, reaches, run_together, stop_after }
import ./fat { Link }
import ./layout { Cluster, Slot }

// What the directory says about a letter's chain.
pub data Head { owner: Slot, first: Cluster?, length: Size }

// The clusters that a letter keeps. It's whole if they're just the chain that the entry describes.
pub data Kept { chain: List<Cluster>, is_whole: Bool }

// The new table, and what each head keeps.
pub data Swept { links: List<Link?>, kept: List<Kept> }

pub fn sweep(found: [Link?], heads: [Head]) -> Swept {
  require found.size <= 1 << 32

  claim never panics
  claim terminates
  claim result.links.size == found.size and result.kept.size == heads.size

  // Each letter keeps the start of its own chain, which the new table links up and ends.
  claim every at, kept in result.kept {
    is_start_of(found, heads[at], kept.chain)
      and is_linked(result.links, heads[at].owner, kept.chain)
  }

  // Each cluster is free or belongs to exactly one letter.
  claim every cluster in 0..found.size {
    result.links[cluster] is none or any kept in result.kept { kept.chain.has(u32(cluster)) }
  }

  claim are_disjoint(result.kept)

  // It takes a step for each cluster that it keeps, so this limits the steps of all its walks.
  claim result.kept.sum(kept => kept.chain.size) <= found.size

  // A chain is only cut where it goes wrong.
  claim if have_distinct_owners(heads) {
    every at, kept in result.kept { goes_no_further(found, heads[at], kept) }
  }

  var links = List<Link?>.filled(found.size, none), kept = List<Kept>()
  for done, head in heads {
    invariant links.size == found.size and kept.size == done
    invariant kept.sum(each => each.chain.size) + links.count(link => link is none) == found.size

    kept.push(keep_chain(found, head, edit links))
  }

  Swept { links, kept }
}

// Copies a chain from the table that was found to the new one. It stops before a cluster that's
// off the disk, free, another letter's, already kept or one too many.
fn keep_chain(found: [Link?], head: Head, edit links: [Link?]) -> Kept {
  require links.size == found.size, found.size <= 1 << 32

  claim is_start_of(found, head, result.chain) and is_linked(links, head.owner, result.chain)
  claim every cluster in result.chain { (old links)[cluster] is none }
  claim links.count(link => link is none)
    == (old links).count(link => link is none) - result.chain.size
  claim if is_untouched(found, old links, head.owner) { goes_no_further(found, head, result) }

  claim every cluster in 0..links.size {
    links[cluster] == (old links)[cluster] or result.chain.has(u32(cluster))
  }

  var chain = List<Cluster>(), next = head.first
  while chain.size < head.length and next is some(cluster) and cluster < found.size {
    invariant next == next_after(found, head, chain)
    invariant every each in 0..links.size {
      links[each] == (old links)[each] or chain.has(u32(each))
    }

    decreases head.length - chain.size

    link = found[cluster] else break
    if link.owner != head.owner or links[cluster] is not none { break }

    if chain.last() is some(last) { links[last] = Link { owner: head.owner, next: cluster } }
    links[cluster] = Link { owner: head.owner, next: none }
    chain.push(cluster)
    next = link.next
  }

  is_whole = chain.size == head.length and next is none
  Kept { chain, is_whole }
}

// Says for each head whether its chain shares a cluster with another's.
//
// A walk stops at the first cluster that has been visited, since the rest of the way has been too.
// It only marks that cluster's visitor, but any other letter further on has already met that one.
pub fn find_cross_links(found: [Link?], heads: [Head]) -> List<Bool> {
  claim never panics
  claim terminates
  claim result.size == heads.size
    and every at in 0..heads.size { result[at] == meets_another(found, heads, at) }

  var is_crossed = List.filled(heads.size, false), visitors = List<Size?>.filled(found.size, none)
  spec var all_steps = 0
  for walker, head in heads {
    // The walks take no more steps in all than there are clusters.
    invariant all_steps + visitors.count(visitor => visitor is none) == found.size
    invariant is_justified(found, heads, visitors, is_crossed, walker)
    invariant is_closed(found, heads[..walker], visitors, is_crossed, -1, none)

    var next = head.first
    spec var steps = 0
    while next is some(cluster) and cluster < found.size {
      invariant all_steps + visitors.count(visitor => visitor is none) == found.size
      invariant steps >= 0 and if_in_use(found, next) == stop_after(found, head.first, steps)
      invariant is_justified(found, heads, visitors, is_crossed, walker + 1)
      invariant is_closed(found, heads[..walker + 1], visitors, is_crossed, walker, next)

      // No cluster is visited twice, by this walk or any other.
      decreases visitors.count(visitor => visitor is none)

      link = found[cluster] else break
      proof stop_is_reached(found, head.first, Steps { count: steps })
      if visitors[cluster] is some(visitor) {
        if visitor != walker {
          prove run_together(found, heads[visitor].first, head.first)
            and run_together(found, head.first, heads[visitor].first)
          is_crossed[visitor] = true
          is_crossed[walker] = true
        }

        break
      }

      visitors[cluster] = walker
      next = link.next
      spec steps += 1
      spec all_steps += 1
    }
  }

  proof every_meeting_is_marked(found, heads, visitors, is_crossed)
  is_crossed
}

// However tangled the other chains are, a letter whose own chain is sound keeps all of it.
pub proof fn sound_chain_is_kept(found: [Link?], heads: [Head], at: Size, chain: [Cluster]) {
  require found.size <= 1 << 32, at < heads.size <= 1 << 48, have_distinct_owners(heads)
  require chain.first() == heads[at].first, chain.size <= heads[at].length
  require is_linked(found, heads[at].owner, chain), are_distinct(chain)
  claim sweep(found, heads).kept[at].chain == chain
  claim sweep(found, heads).kept[at].is_whole == (chain.size == heads[at].length)

  kept_chain = sweep(found, heads).kept[at].chain
  starts_agree(found, heads[at], kept_chain, chain, min(kept_chain.size, chain.size))
}

proof fn starts_agree(links: [Link?], head: Head, a: [Cluster], b: [Cluster], count: Int) {
  require is_start_of(links, head, a),
    is_start_of(links, head, b),
    0 <= count <= min(a.size, b.size)
  claim every at in 0..count { a[at] == b[at] }

  if count > 0 { starts_agree(links, head, a, b, count - 1) }
}

// The claims above are written in these terms.

pub spec fn meets_another(links: [Link?], heads: [Head], at: Int) -> Bool {
  require 0 <= at < heads.size

  any other in 0..heads.size {
    other != at and run_together(links, heads[at].first, heads[other].first)
  }
}

// Whether the table leads from the head through these clusters, which all name it as their owner.
spec fn is_start_of(links: [Link?], head: Head, chain: [Cluster]) -> Bool {
  chain.size <= head.length
    and (chain.size == 0 or head.first == chain[0])
    and every at, cluster in chain {
      cluster < links.size
        and links[cluster] is some(link)
        and link.owner == head.owner
        and (at + 1 == chain.size or link.next == chain[at + 1])
    }
}

// Whether each of these clusters leads to the next, and the last ends the chain.
spec fn is_linked(links: [Link?], owner: Slot, chain: [Cluster]) -> Bool {
  every at, cluster in chain {
    cluster < links.size and links[cluster] == Link { owner, next: chain.get(at + 1) }
  }
}

spec fn next_after(links: [Link?], head: Head, chain: [Cluster]) -> Cluster? {
  last = chain.last() else return head.first
  if last < links.size { links[last]?.next } else { none }
}

spec fn goes_no_further(links: [Link?], head: Head, kept: Kept) -> Bool {
  next = next_after(links, head, kept.chain)
    else return kept.is_whole == (kept.chain.size == head.length)
  not kept.is_whole
    and (kept.chain.size == head.length
      or next >= links.size
      or links[next]?.owner != head.owner
      or kept.chain.has(next))
}

// Whether none of this owner's clusters is in the new table yet.
spec fn is_untouched(found: [Link?], links: [Link?], owner: Slot) -> Bool {
  links.size == found.size
    and every cluster, link in found { link?.owner != owner or links[cluster] is none }
}

pub spec fn have_distinct_owners(heads: [Head]) -> Bool {
  every i in 0..heads.size {
    every j in 0..i { heads[i].owner != heads[j].owner }
  }
}

spec fn are_disjoint(kept: [Kept]) -> Bool {
  every i in 0..kept.size {
    every j in 0..i {
      every cluster in kept[i].chain { not kept[j].chain.has(cluster) }
    }
  }
}
