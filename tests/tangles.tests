// Tangles a disk at random, and compares the mount with a plain version that tries every pair of
// letters.
import typewriter { Disk, Drive }
import ./helpers { mounted_drive, recover, sample_text }
import ./inspector { Inspector, faults_of, nothing }
import ./plain { PlainDrive, Status }

const cluster_count = 12

// Letter n has slot n. Together they hold clusters 0 to 9.
const sizes = [3000, 1024, 0, 4000, 2000]

type Letter = Int where 0 <= it < sizes.size
type Cluster = Int where 0 <= it < cluster_count

// The highest of these is just off the disk.
type Target = Int where 0 <= it <= cluster_count
type Forgery = next(Cluster, Target?) | owner(Cluster, Letter?) | first(Letter, Target?)
type Forgeries = List<Forgery> where it.size <= 8

fn tangled(forgeries: [Forgery]) -> Inspector {
  var drive = mounted_drive(cluster_count)
  for letter, size in sizes { drive.save("{letter}", sample_text(size, seed: letter)) }

  var forger = Inspector { disk: drive.disk, cluster_count }
  for forgery in forgeries {
    match forgery {
      :next(cluster, target) => forger.forge_next(cluster, target else nothing)
      :owner(cluster, letter) => forger.forge_owner(cluster, letter else nothing)
      :first(letter, target) => forger.forge_first(letter, target else nothing)
    }
  }

  forger
}

fn is_cross_linked(disk: Inspector, letter: Int) -> Bool {
  entries = disk.entries()
  own = disk.reachable(entries[letter].first)
  entries.any(other => other.slot != letter and disk.reachable(other.first).any(c => own.has(c)))
}

// The letter's first cluster, and the owner and next cluster of each one that it was saved in.
fn records_of(disk: Inspector, letter: Int) -> List<Int> {
  saved = tangled([])
  chain = saved.reachable(saved.entries()[letter].first)
  [disk.entries()[letter].first] + chain.map(c => disk.owner(c)) + chain.map(c => disk.next(c))
}

test "any tangle is undone, and the letters that it didn't change are kept" (forgeries: Forgeries) {
  before = tangled(forgeries)
  var drive = Drive.new(before.disk)
  report = drive.mount()
  expect faults_of(drive.disk, cluster_count) == []
  expect report.damaged == drive.list().filter(listing => listing.damage is not none)
  expect drive.list().size == sizes.size

  for letter, listing in drive.list() {
    expect (listing.damage == :cross_linked) == is_cross_linked(before, letter)

    text = some(drive.read(listing.name)) catch :damaged { none }
    expect text is none or text == sample_text(sizes[letter], seed: letter)
    if records_of(before, letter) == records_of(tangled([]), letter) {
      expect text is not none and listing.damage != :broken_chain
    }
  }

  // There's nothing left for a second mount to write.
  drive.reinsert()
  drive.eject_after(0)
  expect drive.mount().damaged == report.damaged
}

test "an ejection during the repairs doesn't change how they end" (forgeries: Forgeries) {
  var drive = Drive.new(tangled(forgeries).disk)
  _ = recover(edit drive, cluster_count)
}

// A letter that's renamed may repeat another's name, or be in the way of a rescue.
type Fate = spared | flipped | renamed(Letter, Bool)

fn with_fates(take forger: Inspector, fates: [Fate]) -> Disk {
  for slot, fate in fates {
    match fate {
      :spared => {}
      :flipped => forger.flip_entry_bit(slot, 0)
      :renamed(other, has_suffix) => {
        name = if has_suffix { "rescued-{other}-2" } else { "rescued-{other}" }
        forger.forge_entry(slot, 0, concat([[u8(name.size)], name]))
      }
    }
  }

  forger.disk
}

test "rescues from a tangle match the plain version, wherever the mount is ejected" (
  forgeries: Forgeries,
  fates: [Fate; 5],
) {
  expect_plain_mount(with_fates(tangled(forgeries), fates))
}

test "a tangle with discarded and leaving letters mounts as in the plain version" (
  forgeries: Forgeries,
  fates: [Fate; 5],
  statuses: [Status; 5],
) {
  var forger = tangled(forgeries)
  for slot, status in statuses { forger.forge_entry(slot, 47, [u8(16 * Int(status))]) }
  expect_plain_mount(with_fates(forger, fates))
}

test "any three letters of one name are sorted out as the plain version does" {
  var forger = tangled([])
  statuses = [each(Status.all), each(Status.all), each(Status.all)]
  for slot, status in statuses { forger.forge_entry(slot, 47, [u8(16 * Int(status))]) }
  twin = Fate.renamed(3, false)
  expect_plain_mount(with_fates(forger, [twin, twin, twin, :flipped]))
}

fn expect_plain_mount(disk: Disk) {
  var drive = Drive.new(disk), plain = PlainDrive.new(disk, cluster_count)
  expect recover(edit drive, cluster_count) == plain.mount()
  expect drive.disk.sectors == plain.disk.sectors
}
