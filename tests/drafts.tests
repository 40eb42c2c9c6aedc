// A letter's draft is the discarded letter of its name. These are the times when it has to be kept.
import typewriter { Drive }
import ./helpers { mounted_drive }
import ./wastebasket { Triple, bank_on, cluster_count, original, recover }

// The draft has slot 0 and cluster 0, and the letter has slot 1 and cluster 1.
fn with_draft(clusters: Int = cluster_count) -> Drive {
  var drive = mounted_drive(clusters)
  drive.save("bank", "one")
  drive.revise("bank", "two")
  drive
}

// Ejects a revise of bank at each of its writes, and mounts. The last drive's wasn't ejected.
fn ejected_everywhere(start: Drive, text: Str, clusters: Int = cluster_count) -> List<Drive> {
  var drives = List<Drive>()
  loop {
    var drive = copy start
    drive.eject_after(drives.size)
    drive.revise("bank", text) catch :ejected {
      report = recover(edit drive, clusters)
      expect report.damaged == [] and report.lost_entries == 0
      drives.push(drive)
      continue
    }

    drives.push(drive)
    return drives
  }
}

fn stages_in(drives: [Drive]) -> List<Triple> {
  var stages = drives.map(drive => bank_on(drive))
  stages.dedup()
  stages
}

test "an ejected revise keeps the draft unless it has taken effect" {
  drives = ejected_everywhere(with_draft(), original)
  expect stages_in(drives) == [("two", "one", 1331), (original, "two", 1329)]
}

test "on a nearly full disk, only a revise that needs the draft's cluster can lose it" {
  var drive = with_draft()
  drive.save("big", "x".repeat(1_361_920))
  expect stages_in(ejected_everywhere(drive, "three")) == [("two", "one", 1), ("three", "two", 1)]

  text = "x".repeat(1025)
  expect stages_in(ejected_everywhere(drive, text))
    == [("two", "one", 1), ("two", none, 2), (text, "two", 0)]

  drive.eject_after(0)
  expect drive.revise("bank", "x".repeat(2049)) fails :disk_full
}

test "an ejected revise keeps the draft even in a full directory" {
  var drive = mounted_drive(3)
  for name in "a b c d e f".words() { drive.save(name, "") }
  drive.save("bank", "one")
  drive.revise("bank", "two")
  expect drive.disk.sectors.size == 11
  expect drive.save("g", "") fails :directory_full
  expect stages_in(ejected_everywhere(drive, "three", clusters: 3))
    == [("two", "one", 1), ("three", "two", 1)]
}
