// Ejects the disk at every write of a save, a delete or a format, and at every write of the mount
// that follows.
import typewriter { Drive, MountReport }
import ./helpers { ejected_at_each_write, mounted_drive, remount, sample_text }
import ./inspector { faults_of }

const cluster_count = 70

type Letters = List<(Text, List<u8>)>
type Change = create | grow | shrink | empty | delete

// Aunt's chain crosses from the first table sector to the second. So will a new chain, which starts
// in the hole that the draft leaves.
fn drive_in_use() -> Drive {
  var drive = mounted_drive(cluster_count)
  drive.save("draft", sample_text(1024))
  drive.save("bank", sample_text(60 * 1024 + 5, seed: 1))
  drive.save("aunt", sample_text(2500, seed: 2))
  drive.delete("draft")
  drive
}

fn make(edit drive: Drive, change: Change) {
  match change {
    :create => drive.save("cousin", sample_text(3000, seed: 3))
    :grow => drive.save("aunt", sample_text(6 * 1024, seed: 3))
    :shrink => drive.save("aunt", sample_text(1025, seed: 3))
    :empty => drive.save("aunt", "")
    :delete => drive.delete("aunt")
  }
}

fn letters_on(drive: Drive) -> Letters {
  drive.list().map(letter => (letter.name, drive.read(letter.name)))
}

test "wherever an ejection falls, the letters come back entirely old or entirely new" {
  change = each(Change.all)
  start = drive_in_use()
  var finished = copy start
  make(edit finished, change)

  var outcomes = List<Bool>()
  var drives = ejected_at_each_write(start, (edit drive) => make(edit drive, change))
  for edit drive in drives {
    _ = remount(edit drive)
    is_new = letters_on(drive) == letters_on(finished)
    expected = if is_new { finished } else { start }
    expect letters_on(drive) == letters_on(expected) and drive.list() == expected.list()
    expect drive.free_clusters() == expected.free_clusters()
    expect faults_of(drive.disk, cluster_count) == []
    outcomes.push(is_new)
  }

  // The letter switches once. That's the last write of a create, which has no old chain to free.
  expect outcomes.is_sorted() and outcomes.first() == false
  expect outcomes.last() == (change != :create)
}

test "a mount that's ejected again and again ends as one that wasn't" {
  change = each(Change.all)
  var drives = ejected_at_each_write(drive_in_use(), (edit drive) => make(edit drive, change))
  for edit drive in drives {
    var undisturbed = copy drive
    _ = remount(edit undisturbed)

    // Each try gets one write further.
    loop {
      drive.reinsert()
      drive.eject_after(1)
      _ = drive.mount() catch :ejected { continue }
      break
    }

    expect drive.disk.sectors == undisturbed.disk.sectors
  }
}

test "a chain that was recorded but never entered in the directory is reclaimed" {
  var drive = mounted_drive(10)

  // The text takes six writes, and each table one.
  drive.eject_after(each(7, 8))
  expect drive.save("aunt", sample_text(3000)) fails :ejected
  expect remount(edit drive) == MountReport { reclaimed_clusters: 3 }
  expect drive.list().is_empty() and drive.free_clusters() == 10
}

test "after an ejection, nothing can be done until the disk is mounted again" {
  var drive = drive_in_use()
  drive.eject_after(1)
  expect make(edit drive, :grow) fails :ejected
  expect drive.save("aunt", "text") fails :ejected
  expect drive.delete("aunt") fails :ejected
  expect drive.read("aunt") fails :ejected
  expect drive.list() fails :ejected

  drive.reinsert()
  expect drive.save("aunt", "text") fails :not_mounted
  expect drive.delete("aunt") fails :not_mounted
  expect drive.read("aunt") fails :not_mounted
  expect drive.list() fails :not_mounted
}

test "an interrupted format leaves every letter, no file system, or an empty one" {
  start = drive_in_use()
  var drives = ejected_at_each_write(start, (edit drive) => drive.format())
  write_count = drives.size
  for writes, edit drive in drives {
    if 2 <= writes < write_count - 1 {
      expect remount(edit drive) fails :unformatted
    } else {
      expect remount(edit drive) == MountReport {}
      expect letters_on(drive) == if writes < 2 { letters_on(start) } else { [] }
    }
  }
}
