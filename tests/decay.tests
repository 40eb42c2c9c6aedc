// Wears out the labels, tables and directory of a disk whose tables take several sectors, and
// ejects the mount that follows at every write.
import typewriter { Disk, Drive }
import ./helpers { ejected_at_each_write, mounted_drive, sample_text }
import ./inspector { Inspector }

const cluster_count = 130
const letter_count = 10

// The first label, the three sectors of each table, and the two of the directory that are in use.
type SectorNumber = Int where 0 <= it < 9
type Offset = Int where 0 <= it < 512
type Letter = Int where 0 <= it < letter_count
type Cluster = Int where 0 <= it < cluster_count
type Writes = Int where 0 <= it <= 32

type Harm =
  | wipe(SectorNumber)
  | flip_bit(SectorNumber, Offset)
  | repeat_name(Letter, Letter)
  | redirect(Cluster, Cluster)

type Harms = List<Harm> where it.size <= 5

// The last save is ejected, which may leave the tables different.
fn used_disk(writes: Writes) -> Disk {
  var drive = mounted_drive(cluster_count)
  for letter in 0..letter_count { drive.save("{letter}", sample_text(12_000, seed: letter)) }
  drive.eject_after(writes)
  drive.save("5", sample_text(10_000, seed: letter_count)) catch :ejected {}
  drive.reinsert()
  drive.disk
}

fn harmed(disk: Disk, harms: [Harm]) -> Disk {
  var forger = Inspector { disk, cluster_count }
  for harm in harms {
    match harm {
      :wipe(number) => forger.disk.write(number, [0; 512])
      :flip_bit(number, at) => {
        var sector = copy forger.disk.sectors[number]
        sector[at] ^= 1
        forger.disk.write(number, sector)
      }
      :repeat_name(letter, other) => forger.forge_entry(letter, 1, "{other}")
      :redirect(cluster, next) => forger.forge_next(cluster, next)
    }
  }

  forger.disk
}

test "an ejected mount of a worn disk hides no loss, and ends as one that wasn't" (
  save_writes: Writes,
  harms: Harms,
) {
  var undisturbed = Drive.new(harmed(used_disk(save_writes), harms))
  var drives = ejected_at_each_write(undisturbed, (edit drive) => { _ = drive.mount() })
  expected = undisturbed.mount()

  // These checks are quicker than `recover`, which leaves time to try more disks.
  for edit drive in drives {
    drive.reinsert()
    report = drive.mount()
    expect (report.lost_entries > 0) == (expected.lost_entries > 0)
    expect report.damaged == expected.damaged and drive.disk.sectors == undisturbed.disk.sectors
  }
}

test "after any ejection, one copy of each table sector is enough to keep every letter" (
  save_writes: Writes,
  is_lost_from_second: [Bool; 3],
) {
  disk = used_disk(save_writes)
  var healthy = Drive.new(disk)
  _ = healthy.mount()

  harms = List.filled_by(3, index => Harm.wipe(1 + 3 * Int(is_lost_from_second[index]) + index))
  var worn = Drive.new(harmed(disk, harms))
  expect worn.mount().damaged == [] and worn.disk.sectors == healthy.disk.sectors
}
