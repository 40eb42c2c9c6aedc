// Scribbles on any part of a disk, with or without mending the checksums afterward.
import typewriter { Drive }
import ./helpers { mounted_drive, remount, sample_text }
import ./inspector { Inspector, faults_of }

const cluster_count = 8
const names = ["aunt", "bank"]

type SectorNumber = Int where 0 <= it < 21
type Offset = Int where 0 <= it < 512
type Slot = Int where 0 <= it < 8
type Cluster = Int where 0 <= it < cluster_count

// The words of an entry that come before its checksum.
type Word = Int where 0 <= it < 15

type Scribble = byte(SectorNumber, Offset, u8) | entry(Slot, Word, u32) | link(Cluster, u32, u32)

fn scribbled(scribbles: [Scribble]) -> Drive {
  var drive = mounted_drive(cluster_count)
  for seed, name in names { drive.save(name, sample_text(2500, seed)) }

  var forger = Inspector { disk: drive.disk, cluster_count }
  for scribble in scribbles {
    match scribble {
      :byte(number, at, value) => {
        var sector = copy forger.disk.sectors[number]
        sector[at] = value
        forger.disk.write(number, sector)
      }
      :entry(slot, word, value) => forger.forge_entry(slot, word * 4, value.le_bytes())
      :link(cluster, owner, next) => {
        forger.forge_owner(cluster, owner)
        forger.forge_next(cluster, next)
      }
    }
  }

  Drive.new(forger.disk)
}

test "whatever is on a labeled disk, it mounts and all its space can be had" (
  scribbles: List<Scribble>,
) {
  var drive = scribbled(scribbles)
  _ = drive.mount() catch :bad_label {
    label = mounted_drive(cluster_count).disk.sectors[0]
    expect drive.disk.sectors[0] != label and drive.disk.sectors[20] != label
    return
  }

  expect faults_of(drive.disk, cluster_count) == []
  for letter in drive.list() {
    expect drive.salvage(letter.name).size <= letter.size
    drive.delete(letter.name)
  }

  drive.save("novel", sample_text(cluster_count * 1024))
  expect remount(edit drive).damaged == []
  expect drive.read("novel") == sample_text(cluster_count * 1024)
}

test "an entry that says it's 4 GiB long is reported, and costs only what its chain holds" {
  var drive = scribbled([:entry(0, 13, 0xffff_ffff)])
  expect drive.mount().damaged.map(letter => letter.damage) == [:broken_chain]
  expect drive.read("aunt") fails :damaged
  expect drive.salvage("aunt").size == 3 * 1024
}
