test "a chain is made of the lowest free clusters, and steps over those in use" {
  taken = Link { owner: 9, next: none }
  var chains = Chains.new([none, taken, none, none])
  expect chains.allocate(4, 2) == [0, 2]
  expect chains.links == [Link { owner: 4, next: 2 }, taken, Link { owner: 4, next: none }, none]
  expect chains.free_count() == 1
}

type Count = Int where 0 <= it <= 5
type Step = allocate(Count) | release(u8)

test "chains never share a cluster, and no cluster goes missing" (steps: List<Step>) {
  var chains = Chains.new(List<Link?>.filled(12, none)), held = List<List<Cluster>>()
  for step in steps {
    match step {
      :allocate(count) => if count <= chains.free_count() { held.push(chains.allocate(0, count)) }
      :release(pick) => if not held.is_empty() {
        chain = held.remove(Int(pick) % held.size)
        expect chains.release(chain.first()) == chain
      }
    }

    expect held.all(chain => chains.follow(chain.first()) == chain)
    every_cluster = held.flat_map(chain => chain) + chains.free
    expect every_cluster.sorted() == List.filled_by(12, cluster => u32(cluster))
  }
}
