import typewriter { Listing, MountReport, Problem, max_name_size }
import ./helpers { mounted_drive, remount, sample_text, with_wiped }

test "a letter reads back as it was saved, before and after a remount" {
  text = sample_text(each(0, 1, 511, 512, 513, 1023, 1024, 1025, 70_000, 130 * 1024))
  var drive = mounted_drive(130)
  drive.save("aunt", text)
  expect drive.read("aunt") == text

  expect remount(edit drive) == MountReport {}
  expect drive.read("aunt") == text
  expect drive.free_clusters() == 130 - text.size.ceil_div(1024)
}

test "saving again replaces the letter, and frees its old clusters" {
  var drive = mounted_drive(10)
  drive.save("aunt", sample_text(5000))
  drive.save("aunt", "Dear Aunt,")
  if each(false, true) { expect remount(edit drive) == MountReport {} }
  expect drive.read("aunt").utf8() == "Dear Aunt,"
  expect drive.list() == [Listing { name: "aunt", size: 10 }] and drive.free_clusters() == 9
}

test "letters are listed by name, and names are compared exactly" {
  var drive = mounted_drive(10)
  for name in ["bank", "Zoë", "aunt ", "aunt", "Aunt", "a/\0"] { drive.save(name, name) }
  _ = remount(edit drive)
  expect drive.list().map(letter => letter.name) == ["Aunt", "Zoë", "a/\0", "aunt", "aunt ", "bank"]
  expect drive.read("AUNT") fails :not_found
}

test "a name has from 1 to 46 bytes" {
  var drive = mounted_drive(10)
  drive.save("é".repeat(23), "text")
  expect drive.save(each("", "é".repeat(23) + "e"), "text") fails :bad_name
  expect drive.list().size == 1 and drive.free_clusters() == 9
}

expect "{Problem.bad_name}" == "a letter's name has to be from 1 to {max_name_size} bytes long"

test "a letter that doesn't fit beside its old text is refused, and nothing is written" {
  var drive = mounted_drive(10)
  drive.save("aunt", sample_text(6 * 1024))
  drive.eject_after(0)
  expect drive.save(each("aunt", "bank"), sample_text(4 * 1024 + 1)) fails :disk_full
  expect drive.read("aunt") == sample_text(6 * 1024) and drive.free_clusters() == 4
}

test "a full directory refuses a new name, but not an old one" {
  var drive = mounted_drive(8)
  for number in 0..8 { drive.save("empty {number}", "") }
  expect drive.save("one more", "text") fails :directory_full
  expect drive.free_clusters() == 8
  drive.save("empty 3", "text")
}

test "deleting from a full disk makes room" {
  var drive = mounted_drive(10)
  drive.save("aunt", sample_text(10 * 1024))
  drive.delete("aunt")
  if each(false, true) { expect remount(edit drive) == MountReport {} }
  expect drive.read("aunt") fails :not_found
  expect drive.salvage("aunt") fails :not_found
  expect drive.delete("aunt") fails :not_found
  drive.save("bank", sample_text(10 * 1024))
}

test "a deleted letter's directory slot is used again" {
  var drive = mounted_drive(8)
  for number in 0..20 {
    drive.save("note {number}", "text")
    drive.delete("note {number}")
  }

  expect drive.list().is_empty() and drive.free_clusters() == 8
}

test "a text that has decayed on the disk is never passed off as whole" {
  var healthy = mounted_drive(10)
  healthy.save("aunt", sample_text(2000))

  // The clusters start at sector 5.
  var drive = with_wiped(healthy, [each(5..9)])
  _ = drive.mount()
  expect drive.read("aunt") fails :damaged
}

test "letters stay in order as they come and go, however many mounts have sorted them" {
  var drive = mounted_drive(200), names = Set<Text>()
  for round in 0..40 {
    for step in 0..5 {
      name = "{(round * 5 + step) * 37 % 101}"
      if names.add(name) {
        drive.save(name, "")
      } else {
        names.swap_remove(name)
        drive.delete(name)
      }
    }

    expect drive.list().map(letter => letter.name) == names.keys().sorted()
    for _ in 0..round % 7 { _ = drive.mount() }
    expect drive.list().map(letter => letter.name) == names.keys().sorted()
  }
}
