// Times mounts of full and badly tangled disks. They have 60,000 clusters, or as many as the first
// argument says, and each mount has half a second for every 60,000.
import crc
import typewriter { ClusterCount, Disk, Drive, MountReport, cluster_size, sectors_for }

data Failed { what: Text }

fn check(is_true: Bool, what: Str) {
  if not is_true { fail Failed { what } }
}

fn empty_drive(cluster_count: ClusterCount) -> Drive {
  var drive = Drive.new(Disk.blank(sectors_for(cluster_count)))
  drive.format()
  _ = drive.mount()
  drive
}

fn text_of(letter: Int, clusters: Int) -> List<u8> {
  List.filled(clusters * cluster_size, u8(letter % 251))
}

fn timed_mount(edit drive: Drive, cluster_count: ClusterCount, title: Str) -> MountReport {
  drive.reinsert()
  start = Clock.monotonic()
  report = drive.mount()
  time = Clock.monotonic() - start
  Console.print("{title}: mounted {drive.list().size} letters in {time}")
  check(time < 500ms * cluster_count.ceil_div(60_000), "the mount is quick enough")
  report
}

// Letters of twelve clusters fill the disk, and the last is ejected before its entry is written.
fn full_disk(cluster_count: ClusterCount) {
  var drive = empty_drive(cluster_count)
  letter_count = cluster_count / 12 - 1
  start = Clock.monotonic()
  for letter in 0..letter_count { drive.save("letter {letter}", text_of(letter, 12)) }
  Console.print("saved {letter_count} letters in {Clock.monotonic() - start}")

  drive.eject_after(26)
  drive.save("last", text_of(0, 12)) catch :ejected {}
  var stranger = Drive.new(drive.disk)
  report = timed_mount(edit drive, cluster_count, "full")
  check(
    timed_mount(edit stranger, cluster_count, "full, in a new drive") == report,
    "both drives agree",
  )
  check(report == MountReport { reclaimed_clusters: 12 }, "the unfinished letter is reclaimed")
  for letter in 0..letter_count {
    check(drive.read("letter {letter}") == text_of(letter, 12), "every letter reads back")
  }
}

// Half of the disk is one letter, and a letter for each other cluster starts in that one's chain. A
// sweep that followed each chain to its end would take quadratic time.
fn tangled_disk(cluster_count: ClusterCount) {
  half = cluster_count / 2
  var drive = empty_drive(cluster_count)
  for letter in 0..half { drive.save("letter {letter}", "text") }
  drive.save("novel", text_of(0, half))

  var disk = copy drive.disk
  for slot in 0..half { forge_first(edit disk, cluster_count, slot, first: half) }
  drive = Drive.new(disk)
  report = timed_mount(edit drive, cluster_count, "tangled")
  check(
    report.damaged.count(letter => letter.damage == :cross_linked) == half + 1,
    "every letter is reported",
  )

  check(drive.read("novel") == text_of(0, half), "the novel reads back")
  check(drive.free_clusters() == cluster_count - half, "the other clusters are reclaimed")
}

fn forge_first(edit disk: Disk, cluster_count: ClusterCount, slot: Int, first: Int) {
  number = 1 + 2 * cluster_count.ceil_div(63) + slot / 8
  at = slot % 8 * 64
  var sector = copy disk.sectors[number]
  sector.store_le32(at + 48, u32(first))
  sector.store_le32(at + 60, crc.crc32(u32(slot), sector[at..at + 60]))
  disk.write(number, sector)
}

fn main() {
  cluster_count = if Env.args().first() is some(arg) { arg.to_int() } else { 60_000 }
  valid_count = ClusterCount.of(cluster_count else 0) else fail Failed { what: "a cluster count" }
  full_disk(valid_count)
  tangled_disk(valid_count)
}
