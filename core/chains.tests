import ./fat
import ./layout { sectors_for }

// Each table has two sectors.
const seventy = Layout.of(sectors_for(70))

type Bench { disk: Disk, chains: Chains }

fn Bench.new(found: [Link?]) -> Bench {
  var disk = Disk.blank(seventy.sector_count)
  fat.repair(edit disk, seventy, :first, found)
  Bench { disk, chains: Chains.new(free_clusters_of(found)) }
}

fn Bench.record(edit self, owner: u32?) -> List<Cluster> {
  links.record(edit @disk, seventy, owner, @chains)
  expect fat.choose(@disk, seventy) == :first and @disk.sectors[1..3] == @disk.sectors[3..5]
  @chains.chain
}

fn Bench.allocate(edit self, owner: u32, count: Size) -> List<Cluster> {
  @chains.allocate(count)
  @record(owner)
}

fn Bench.release(edit self, first: Cluster?) -> List<Cluster> {
  @chains.release(@disk, seventy, first)
  @record(none)
}

fn Bench.follow(self, first: Cluster?) -> List<Cluster> {
  cluster = first else return []
  [cluster] + @follow(links.next_after(@disk, seventy, cluster))
}

test "a chain is made of the lowest free clusters, and steps over those in use" {
  taken = Link { owner: 9, next: none }
  var found = List<Link?>.filled(70, none)
  found[1] = taken
  var bench = Bench.new(found)
  expect bench.allocate(4, 2) == [0, 2]
  expect fat.load(bench.disk, seventy, :first)[..4]
    == [Link { owner: 4, next: 2 }, taken, Link { owner: 4, next: none }, none]
  expect bench.chains.free.size == 67
}

// Some chains are too long to sort in one vector.
type Count = Int where 0 <= it <= 25
type Step = allocate(Count) | release(u8)

test "chains never share a cluster, and no cluster goes missing" (steps: List<Step>) {
  var bench = Bench.new(List<Link?>.filled(70, none)), held = List<List<Cluster>>()
  for step in steps {
    match step {
      :allocate(count) => if count <= bench.chains.free.size { held.push(bench.allocate(0, count)) }
      :release(pick) => if not held.is_empty() {
        chain = held.remove(Int(pick) % held.size)
        expect bench.release(chain.first()) == chain
      }
    }

    expect held.all(chain => bench.follow(chain.first()) == chain)
    every_cluster = held.flat_map(chain => chain) + bench.chains.free
    expect every_cluster.sorted() == List.filled_by(70, cluster => u32(cluster))
    found = fat.load(bench.disk, seventy, :first)
    expect bench.chains.free.all(cluster => found[cluster] is none)
  }
}
