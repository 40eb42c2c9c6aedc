// Facts about any chain that ends.
part of chains

proof fn top_is_split_off(whole: [Cluster], rest: [Cluster], top: [Cluster]) {
  require whole.size == rest.size + top.size, whole[..rest.size] == rest
  require every at in 0..top.size { top[at] == whole[whole.size - 1 - at] }
  claim are_distinct(whole)
    == (are_distinct(rest)
      and are_distinct(top)
      and every cluster in top { not is_on(rest, cluster) })
  claim if are_distinct(whole) { is_split(whole, rest, top) }

  prove every at in rest.size..whole.size { whole[at] == top[whole.size - 1 - at] }
}

// A chain that came back to a cluster would go round for ever.
pub proof fn path_never_repeats(table: [Link?], first: Cluster?, chain: [Cluster]) {
  require is_path(table, first, chain)
  claim are_distinct(chain)

  prove every i in 0..chain.size {
    every j in 0..i { chain[i] != chain[j] }
  } by {
    places_differ(table, first, chain, j, i)
  }
}

proof fn places_differ(table: [Link?], first: Cluster?, chain: [Cluster], early: Int, late: Int) {
  require is_path(table, first, chain), 0 <= early < late < chain.size
  decreases chain.size - late
  claim chain[early] != chain[late]

  if late + 1 < chain.size { places_differ(table, first, chain, early + 1, late + 1) }
}

pub proof fn path_is_followed(table: [Link?], first: Cluster?, chain: [Cluster]) {
  require is_path(table, first, chain)
  claim chain_from(table, first) == chain

  path_never_repeats(table, first, chain)
  pigeonhole_in_range(chain, cluster => cluster, 0, table.size)
  rest_is_followed(table, first, chain, 0, table.size)
}

proof fn rest_is_followed(
  table: [Link?],
  first: Cluster?,
  chain: [Cluster],
  from: Int,
  limit: Int,
) {
  require is_path(table, first, chain), 0 <= from <= chain.size, chain.size - from <= limit
  decreases chain.size - from
  claim follow(table, chain.get(from), limit) == chain[from..]

  if from < chain.size { rest_is_followed(table, first, chain, from + 1, limit - 1) }
}

// Nothing can be reached from the start of a chain but its own clusters.
pub proof fn path_is_all_that_is_reached(table: [Link?], first: Cluster?, chain: [Cluster]) {
  require is_path(table, first, chain)
  claim every cluster in 0..table.size {
    is_on(chain, cluster) or not reaches(table, first, cluster)
  }

  prove every steps: Steps {
    stop_after(table, first, steps.count) == chain.get(max(steps.count, 0))
  } by {
    stops_are_on_path(table, first, chain, steps.count)
  }
}

proof fn stops_are_on_path(table: [Link?], first: Cluster?, chain: [Cluster], steps: Int) {
  require is_path(table, first, chain)
  decreases steps
  claim stop_after(table, first, steps) == chain.get(max(steps, 0))

  if steps > 0 { stops_are_on_path(table, first, chain, steps - 1) }
}
