// Facts about any chain that ends.
part of chains

// A chain that came back to a cluster would go round for ever.
pub proof fn path_never_repeats(table: [Link?], first: Cluster?, chain: [Cluster]) {
  require is_path(table, first, chain)
  claim are_distinct(chain)
}

pub proof fn path_is_followed(table: [Link?], first: Cluster?, chain: [Cluster]) {
  require is_path(table, first, chain)
  claim chain_from(table, first) == chain

  pigeonhole_in_range(chain, cluster => cluster, 0, table.size)
  rest_is_followed(table, first, chain, 0, table.size)
}

proof fn rest_is_followed(
  table: [Link?],
  first: Cluster?,
  chain: [Cluster],
  from: Int,
  limit: Int,
) {
  require is_path(table, first, chain), 0 <= from <= chain.size, chain.size - from <= limit
  decreases chain.size - from
  claim follow(table, chain.get(from), limit) == chain[from..]

  if from < chain.size { rest_is_followed(table, first, chain, from + 1, limit - 1) }
}

// Nothing can be reached from the start of a chain but its own clusters.
pub proof fn path_is_all_that_is_reached(table: [Link?], first: Cluster?, chain: [Cluster]) {
  require is_path(table, first, chain)
  claim every cluster in 0..table.size {
    is_on(chain, cluster) or not reaches(table, first, cluster)
  }

  prove every steps: Steps {
    stop_after(table, first, steps.count) == chain.get(max(steps.count, 0))
  } by {
    stops_are_on_path(table, first, chain, steps.count)
  }
}

proof fn stops_are_on_path(table: [Link?], first: Cluster?, chain: [Cluster], steps: Int) {
  require is_path(table, first, chain)
  decreases steps
  claim stop_after(table, first, steps) == chain.get(max(steps, 0))

  if steps > 0 { stops_are_on_path(table, first, chain, steps - 1) }
}
