// The quick sweep may always give up without changing an answer, so these check that it doesn't
// when it needn't, and that it does when it must.
import typewriter { Disk, Drive, MountReport }
import ../core/catalog
import ../core/layout { Layout }
import ../core/quick_sweep { Found }
import ./helpers { ejected_at_each_write, mounted_drive, remount, sample_text }
import ./inspector { Inspector, faults_of, nothing }

const cluster_count = 700

// The letters fill several groups, and part of another. Letter n has slot n, and clusters 2n and
// 2n + 1.
fn many_letters() -> Drive {
  var drive = mounted_drive(cluster_count)
  text = sample_text(1025)
  for letter in 0..300 { drive.save("{letter}", text) }
  drive
}

fn swept(disk: Disk) -> Found? {
  layout = Layout.of(disk.sectors.size)
  (letters, _) = catalog.scan(disk, layout)
  quick_sweep.sweep(disk, layout, letters.slots())
}

test "no ejection leaves a disk that needs the general sweep" {
  var drives = ejected_at_each_write(many_letters(), (edit drive) => drive.save("31", "text"))

  // The text takes one write, the new chain two, the entry one, and the old chain four.
  for writes, lost_count in [0, 0, 1, 1, 2, 1, 0, 0] {
    edit drive = drives[writes]
    expect swept(drive.disk)?.lost_count == lost_count
    expect remount(edit drive) == MountReport { reclaimed_clusters: lost_count }
    expect faults_of(drive.disk, cluster_count) == []
  }
}

test "a chain that isn't whole is noticed in any group" {
  healthy = many_letters().disk
  for letter in [0, 255, 256, 299] {
    for (cluster, next) in [(0, nothing), (0, 2 * letter), (0, cluster_count), (1, 650)] {
      var forger = Inspector { disk: healthy, cluster_count }
      forger.forge_next(2 * letter + cluster, next)
      expect swept(forger.disk) is none
    }

    var forger = Inspector { disk: healthy, cluster_count }
    forger.forge_owner(2 * letter + 1, letter + 1)
    expect swept(forger.disk) is none
  }
}

test "a chain is checked whether or not it's short enough for a group" {
  length = each(32, 33)
  var drive = mounted_drive(cluster_count)
  for name in ["aunt", "bank"] { drive.save(name, sample_text(length * 1024)) }
  expect swept(drive.disk)?.free.size == cluster_count - 2 * length

  var forger = Inspector { disk: drive.disk, cluster_count }
  forger.forge_next(each(length - 2, length - 1, 2 * length - 1), length)
  expect swept(forger.disk) is none
}

test "stray bytes in a free link or past the last link are cleared, and reclaim nothing" {
  healthy = many_letters().disk
  var forger = Inspector { disk: healthy, cluster_count }
  forger.forge_next(each(650, cluster_count - 1, cluster_count, 755), 5)
  expect swept(forger.disk)?.stale.size == 1

  var drive = Drive.new(forger.disk)
  expect remount(edit drive) == MountReport {} and drive.disk.sectors == healthy.sectors
}
