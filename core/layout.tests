test "every sector has at most one use, and the spare ones couldn't hold another cluster" {
  for sector_count in 7..600 {
    layout = Layout.of(sector_count)
    var used = List<Size>()
    for twin in Twin.all {
      used.push(layout.label_sector(twin))
      for index in 0..layout.table_size() { used.push(layout.table_sector(twin, index)) }
    }

    for index in 0..layout.directory_size() { used.push(layout.directory_sector(index)) }
    for cluster in 0..layout.cluster_count {
      for part in 0..sectors_per_cluster { used.push(layout.data_sector(u32(cluster), part)) }
    }

    expect Set.of(used).size == used.size and used.all(number => number < sector_count)
    expect sectors_for(layout.cluster_count + 1) > sector_count
  }
}

test "a disk that's made for a number of clusters has that many" (cluster_count: ClusterCount) {
  expect Layout.of(sectors_for(cluster_count)).cluster_count == cluster_count
}

expect Layout.of(7).cluster_count == 1
expect Layout.of(2880).cluster_count == 1333
expect Layout.of(1 << 23).cluster_count == 3_889_472

test clusters_for {
  0    => 0
  1    => 1
  1024 => 1
  1025 => 2
}
