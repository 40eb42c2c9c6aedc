// Times mounts of full and badly tangled disks. They have 60,000 clusters, or as many as the first
// argument says, and each mount has half a second for every 60,000.
import crc
import random
import typewriter {
  ClusterCount, Disk, Drive, Listing, MountReport, cluster_size, max_name_size, sectors_for,
}

data Failed { what: Text }

fn check(is_true: Bool, what: Str) {
  if not is_true { fail Failed { what } }
}

fn empty_drive(cluster_count: ClusterCount) -> Drive {
  var drive = Drive.new(Disk.blank(sectors_for(cluster_count)))
  drive.format()
  _ = drive.mount()
  drive
}

fn text_of(letter: Int, clusters: Int) -> List<u8> {
  List.filled(clusters * cluster_size, u8(letter % 251))
}

fn timed_mount(edit drive: Drive, cluster_count: ClusterCount, title: Str) -> MountReport {
  drive.reinsert()
  start = Clock.monotonic()
  report = drive.mount()
  time = Clock.monotonic() - start
  Console.print("{title}: mounted {drive.list().size} letters in {time}")
  check(time < 500ms * cluster_count.ceil_div(60_000), "the mount is quick enough")
  report
}

// Letters of twelve clusters fill the disk, and the last is ejected before its entry is written.
fn full_disk(cluster_count: ClusterCount) {
  var drive = empty_drive(cluster_count)
  letter_count = cluster_count / 12 - 1
  start = Clock.monotonic()
  for letter in 0..letter_count { drive.save("letter {letter}", text_of(letter, 12)) }
  Console.print("saved {letter_count} letters in {Clock.monotonic() - start}")

  drive.eject_after(26)
  drive.save("last", text_of(0, 12)) catch :ejected {}
  var stranger = Drive.new(drive.disk)
  report = timed_mount(edit drive, cluster_count, "full")
  check(
    timed_mount(edit stranger, cluster_count, "full, in a new drive") == report,
    "both drives agree",
  )
  check(report == MountReport { reclaimed_clusters: 12 }, "the unfinished letter is reclaimed")
  for letter in 0..letter_count {
    check(drive.read("letter {letter}") == text_of(letter, 12), "every letter reads back")
  }
}

// Half of the disk is one letter, and a letter for each other cluster starts in that one's chain. A
// sweep that followed each chain to its end would take quadratic time.
fn tangled_disk(cluster_count: ClusterCount) {
  half = cluster_count / 2
  var drive = empty_drive(cluster_count)
  for letter in 0..half { drive.save("letter {letter}", "text") }
  drive.save("novel", text_of(0, half))

  var disk = copy drive.disk
  for slot in 0..half {
    forge_entry(edit disk, cluster_count, slot, 48, u32(half).le_bytes())
  }

  drive = Drive.new(disk)
  report = timed_mount(edit drive, cluster_count, "tangled")
  check(
    report.damaged.count(letter => letter.damage == :cross_linked) == half + 1,
    "every letter is reported",
  )

  check(drive.read("novel") == text_of(0, half), "the novel reads back")
  check(drive.free_clusters() == cluster_count - half, "the other clusters are reclaimed")
}

// Each letter is one cluster that leads back to itself, and says that it's as long as the disk. A
// sweep that went by the sizes would take quadratic time.
fn looping_disk(cluster_count: ClusterCount) {
  var disk = copy drive_of_short_letters(cluster_count).disk
  for slot in 0..cluster_count {
    forge_entry(edit disk, cluster_count, slot, 52, u32(cluster_count * cluster_size).le_bytes())
    forge_next(edit disk, slot, next: slot)
  }

  var drive = Drive.new(disk)
  report = timed_mount(edit drive, cluster_count, "looping")
  check(
    report.damaged.count(letter => letter.damage == :broken_chain) == cluster_count,
    "every loop is reported",
  )
}

// The second half of the directory repeats one name, which a search of the first half finds last.
fn disk_of_one_name(cluster_count: ClusterCount) {
  half = cluster_count / 2
  var disk = copy drive_of_short_letters(cluster_count).disk
  for slot in half..cluster_count {
    forge_entry(edit disk, cluster_count, slot, 1, long_name(half))
  }

  var drive = Drive.new(disk)
  report = timed_mount(edit drive, cluster_count, "one name")
  check(
    report == MountReport { damaged: rescued_letters(half + 1, cluster_count) },
    "every repeat is rescued",
  )
}

// The drive's index has never been sorted, and half of its slots were vacated out of order.
fn churned_disk(cluster_count: ClusterCount) {
  var drive = drive_of_short_letters(cluster_count)
  letters = shuffled_letters(cluster_count)
  for letter in letters[..cluster_count / 2] { drive.delete(long_name(letter)) }

  check(timed_mount(edit drive, cluster_count, "churned") == MountReport {}, "nothing is wrong")
  check(drive.free_clusters() == cluster_count / 2, "the deleted letters' clusters are free")
}

// Both tables are wiped, so every letter is reported, and their names are in no order to be sorted.
fn disk_without_tables(cluster_count: ClusterCount) {
  var drive = empty_drive(cluster_count)
  for letter in shuffled_letters(cluster_count) { drive.save(long_name(letter), "text") }
  var disk = copy drive.disk
  for number in 1..=2 * cluster_count.ceil_div(63) { disk.write(number, [0; 512]) }

  drive = Drive.new(disk)
  report = timed_mount(edit drive, cluster_count, "no tables")
  check(
    report.damaged.map(letter => letter.name) == List.filled_by(cluster_count, long_name),
    "every letter is reported, in order",
  )
}

// Every slot has a cluster to rescue. A search of the table for each would take quadratic time.
fn disk_without_directory(cluster_count: ClusterCount) {
  var disk = copy drive_of_short_letters(cluster_count).disk
  start = 1 + 2 * cluster_count.ceil_div(63)
  for number in start..start + cluster_count.ceil_div(8) { disk.write(number, [0; 512]) }

  var drive = Drive.new(disk)
  report = timed_mount(edit drive, cluster_count, "no directory")
  check(report.damaged == rescued_letters(0, cluster_count), "every letter is rescued")
}

// Every other letter has a name that the rescue of the first would take.
fn disk_of_taken_names(cluster_count: ClusterCount) {
  var drive = empty_drive(cluster_count)
  for name in ["aunt", "rescued-0"] { drive.save(name, "text") }
  for attempt in 2..cluster_count { drive.save("rescued-0-{attempt}", "text") }
  var disk = copy drive.disk
  forge_entry(edit disk, cluster_count, 0, 0, [0xff])

  drive = Drive.new(disk)
  report = timed_mount(edit drive, cluster_count, "taken names")
  check(
    report.damaged.map(letter => letter.name) == ["rescued-0-{cluster_count}"],
    "the first unused name is found",
  )
}

// Every letter is revised, which fills the disk, and a restore is ejected before its last write.
fn disk_of_revisions(cluster_count: ClusterCount) {
  half = cluster_count / 2
  var drive = empty_drive(cluster_count)
  start = Clock.monotonic()
  for text in ["first", "second", "third"] {
    for letter in 0..half { drive.revise(long_name(letter), text) }
  }

  for letter in 1..half { drive.restore(long_name(letter)) }
  drive.eject_after(2)
  drive.restore(long_name(0)) catch :ejected {}
  check(timed_mount(edit drive, cluster_count, "revised") == MountReport {}, "nothing is wrong")
  check(
    drive.wastebasket().map(letter => letter.name) == List.filled_by(half, long_name),
    "every discarded letter is listed, in order",
  )

  for letter in 0..half {
    name = long_name(letter)
    check(drive.read_discarded(name) == "third", "every revision is taken back")
    drive.discard(name)
    check(drive.read_discarded(name) == "second", "every revision is displaced")
    drive.purge(name)
  }

  check(drive.free_clusters() == cluster_count, "the purged letters' clusters are free")
  Console.print("revised, restored, discarded and purged them in {Clock.monotonic() - start}")
}

// A letter, its draft and the next text fill the disk. That revise is ejected and then made twice.
fn disk_of_long_drafts(cluster_count: ClusterCount) {
  third = cluster_count / 3
  var drive = empty_drive(cluster_count)
  for version in 0..2 { drive.revise("novel", text_of(version, third)) }
  text = text_of(2, third)
  drive.eject_after(third)
  drive.revise("novel", text) catch :ejected {}
  check(timed_mount(edit drive, cluster_count, "long drafts") == MountReport {}, "nothing is wrong")
  check(drive.read_discarded("novel") == text_of(0, third), "the ejected revise keeps the draft")

  start = Clock.monotonic()
  for _ in 0..2 { drive.revise("novel", text) }
  check(drive.read_discarded("novel") == text_of(1, third), "the repeat keeps the draft")
  drive.discard("novel")
  check(drive.read_discarded("novel") == text, "the discard displaces the draft")
  Console.print("revised it twice and discarded it in {Clock.monotonic() - start}")
}

// Every letter of a full disk is renamed, with its discarded one, which reverses their order.
fn disk_of_renamed_letters(cluster_count: ClusterCount) {
  half = cluster_count / 2
  var drive = empty_drive(cluster_count)
  for letter in 0..half {
    for text in ["draft {letter}", "{letter}"] { drive.revise(long_name(half + letter), text) }
  }

  _ = drive.mount()
  start = Clock.monotonic()
  for letter in 0..half {
    drive.rename(long_name(half + letter), long_name(half - 1 - letter))
  }

  Console.print("renamed {half} letters in {Clock.monotonic() - start}")

  check(timed_mount(edit drive, cluster_count, "renamed") == MountReport {}, "nothing is wrong")
  names = List.filled_by(half, long_name)
  check(drive.list().map(letter => letter.name) == names, "every new name is listed, in order")
  for letter in 0..half {
    name = names[half - 1 - letter]
    check(drive.read(name) == "{letter}", "every letter keeps its text")
    check(drive.read_discarded(name) == "draft {letter}", "every draft goes with its letter")
  }
}

// Every letter is marked as leaving. A search for each one's replacement would take quadratic time.
fn disk_of_leaving_letters(cluster_count: ClusterCount) {
  var disk = copy drive_of_short_letters(cluster_count).disk
  for slot in 0..cluster_count { forge_entry(edit disk, cluster_count, slot, 47, [32]) }

  var drive = Drive.new(disk)
  check(timed_mount(edit drive, cluster_count, "leaving") == MountReport {}, "nothing is wrong")
  check(drive.list().size == cluster_count, "every letter stays")
}

// How the short letters in this range of slots are reported once they're rescued.
fn rescued_letters(from: Int, to: Int) -> List<Listing> {
  names = List.filled_by(to - from, at => "rescued-{from + at}").sorted()
  names.map(name => Listing { name, size: cluster_size, damage: :lost_entry })
}

fn shuffled_letters(count: Size) -> List<Int> {
  var letters = List<Int>.filled_by(count, letter => letter), rng = random.new(1)
  rng.shuffle(edit letters)
  letters
}

// Letter n has slot n and cluster n.
fn drive_of_short_letters(cluster_count: ClusterCount) -> Drive {
  var drive = empty_drive(cluster_count)
  for letter in 0..cluster_count { drive.save(long_name(letter), "text") }
  drive
}

// The names only differ at their ends, which makes them slow to compare.
fn long_name(letter: Int) -> Text { letter.zero_pad(max_name_size) }

fn forge_entry(edit disk: Disk, cluster_count: ClusterCount, slot: Int, offset: Int, bytes: [u8]) {
  number = 1 + 2 * cluster_count.ceil_div(63) + slot / 8
  at = slot % 8 * 64
  var sector = copy disk.sectors[number]
  sector[at + offset..][..bytes.size].copy_from(bytes)
  sector.store_le32(at + 60, crc.crc32(u32(slot), sector[at..at + 60]))
  disk.write(number, sector)
}

// This only changes the first table, which is the one that a mount trusts.
fn forge_next(edit disk: Disk, cluster: Int, next: Int) {
  index = cluster / 63
  var sector = copy disk.sectors[1 + index]
  sector.store_le32(cluster % 63 * 8 + 4, u32(next))
  sector.store_le32(508, crc.crc32(u32(index), sector[..508]))
  disk.write(1 + index, sector)
}

fn main() {
  cluster_count = if Env.args().first() is some(arg) { arg.to_int() } else { 60_000 }
  valid_count = ClusterCount.of(cluster_count else 0) else fail Failed { what: "a cluster count" }
  full_disk(valid_count)
  tangled_disk(valid_count)
  looping_disk(valid_count)
  disk_of_one_name(valid_count)
  churned_disk(valid_count)
  disk_without_tables(valid_count)
  disk_without_directory(valid_count)
  disk_of_taken_names(valid_count)
  disk_of_revisions(valid_count)
  disk_of_long_drafts(valid_count)
  disk_of_renamed_letters(valid_count)
  disk_of_leaving_letters(valid_count)
}
