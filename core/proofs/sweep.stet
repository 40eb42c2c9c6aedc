// Why the search for cross-links finds them all, though it stops each walk at the first meeting.
part of sweep

// Whether each visitor is one of the first `count` heads and reaches its cluster, and each mark is
// for a real meeting.
spec fn is_justified(
  found: [Link?],
  heads: [Head],
  visitors: [Size?],
  is_crossed: [Bool],
  count: Int,
) -> Bool {
  visitors.size == found.size
    and is_crossed.size == heads.size
    and count <= heads.size
    and (every cluster, visitor in visitors {
      if visitor is some(at) { at < count and reaches(found, heads[at].first, cluster) }
    })
    and every at, is_marked in is_crossed { not is_marked or meets_another(found, heads, at) }
}

// Whether a step by this letter leads nowhere, or to a cluster that it has visited, or else both it
// and the visitor are marked.
spec fn is_accounted(
  found: [Link?],
  visitors: [Size?],
  is_crossed: [Bool],
  letter: Int,
  next: Cluster?,
) -> Bool {
  cluster = if_in_use(found, next) else return true
  cluster < visitors.size
    and visitors[cluster] is some(visitor)
    and (visitor == letter or (is_crossed.get(visitor) == true and is_crossed.get(letter) == true))
}

// Whether that holds of each step from a head or a visited cluster, but for the walker's next.
spec fn is_closed(
  found: [Link?],
  heads: [Head],
  visitors: [Size?],
  is_crossed: [Bool],
  walker: Int,
  next: Cluster?,
) -> Bool {
  visitors.size == found.size
    and (every at, head in heads {
      is_accounted(found, visitors, is_crossed, at, head.first)
        or (at == walker and head.first == next)
    })
    and every cluster, visitor in visitors {
      if visitor is some(at) {
        is_accounted(found, visitors, is_crossed, at, found[cluster]?.next)
          or (at == walker and found[cluster]?.next == next)
      }
    }
}

proof fn stop_is_reached(found: [Link?], first: Cluster?, steps: Steps) {
  claim if stop_after(found, first, steps.count) is some(stop) { reaches(found, first, stop) }
}

proof fn whole_way_is_accounted(
  found: [Link?],
  heads: [Head],
  visitors: [Size?],
  is_crossed: [Bool],
  at: Int,
  steps: Int,
) {
  require is_closed(found, heads, visitors, is_crossed, -1, none), 0 <= at < heads.size
  decreases steps
  claim is_accounted(found, visitors, is_crossed, at, stop_after(found, heads[at].first, steps))

  if steps > 0 {
    whole_way_is_accounted(found, heads, visitors, is_crossed, at, steps - 1)
  }
}

proof fn every_meeting_is_marked(
  found: [Link?],
  heads: [Head],
  visitors: [Size?],
  is_crossed: [Bool],
) {
  require is_closed(found, heads, visitors, is_crossed, -1, none), is_crossed.size == heads.size
  claim every at in 0..heads.size { is_crossed[at] or not meets_another(found, heads, at) }

  prove every at in 0..heads.size {
    every steps: Steps {
      is_accounted(found, visitors, is_crossed, at, stop_after(found, heads[at].first, steps.count))
    }
  } by {
    whole_way_is_accounted(found, heads, visitors, is_crossed, at, steps.count)
  }
}
