// README.md's way to make room on a full disk.
import typewriter { Drive, Listing, cluster_size }
import ./fixtures { empty_drive }
import ./helpers { mounted_drive, sample_text }
import ./inspector { Inspector, nothing }

const readme: Str = embed "../README.md"
const this_file: Str = embed "making_room.tests"

fn save_novel(edit drive: Drive, text: [u8]) {
  drive.save("novel", text) catch :disk_full | :directory_full {
    needed = text.size.ceil_div(cluster_size)

    // A marked letter may have lost clusters, so it's counted as freeing none, and comes last.
    letters = drive.wastebasket().sorted_by(letter => (letter.damage is not none, -letter.size))
    unmarked = letters.filter(letter => letter.damage is none)
    held = unmarked.sum(letter => letter.size.ceil_div(cluster_size))
    if needed <= drive.free_clusters() + held {
      for letter in letters {
        drive.purge(letter.name)  // This frees a slot too.
        if needed <= drive.free_clusters() { break }
      }
    }

    drive.save("novel", text)
  }
}

test "the body of save_novel is the README's example" {
  section = readme.cut_text("### Making room").1 else panic("the README has that section")
  example = (section.cut_text("```stet\n").1 else panic("it has an example")).cut_text("```").0
  body = example.lines().map(line => if line.is_empty() { "" } else { "  {line}" }).join("\n")
  expect this_file.contains("text: [u8]) \{\n{body}\n}\n")
}

test "the example purges nothing for a text that won't fit, and no more than it must" {
  var drive = empty_drive()
  drive.save("novel", sample_text(700_000))
  for name in ["tax", "vat"] {
    drive.save(name, "x")
    drive.discard(name)
  }

  expect drive.free_clusters() == 647
  writes = drive.disk.write_count
  expect save_novel(edit drive, sample_text(700_000, seed: 1)) fails :disk_full
  expect drive.disk.write_count == writes

  text = sample_text(663_552, seed: 2)
  save_novel(edit drive, text)
  expect drive.read("novel") == text and drive.wastebasket().size == 1
}

// The disk has as many slots, so a few letters can fill either.
const cluster_count = 8

type Fate = kept | discarded | discarded_and_marked
type Letter { clusters: Int where 0 <= it <= 3, fate: Fate }

// Saves as many of the letters as fit. A marked one's chain is cut after its first cluster.
fn drive_with(letters: [Letter], has_novel: Bool) -> Drive {
  var drive = mounted_drive(cluster_count)
  for number, letter in letters {
    name = if number == 0 and has_novel { "novel" } else { "letter {number}" }
    text = sample_text(max(letter.clusters * 1024 - 500, 0))
    drive.save(name, text) catch :disk_full | :directory_full { continue }
    if letter.fate != :kept { drive.discard(name) }
    if letter.fate != :discarded_and_marked { continue }

    var forger = Inspector { disk: drive.disk, cluster_count }
    for entry in forger.entries() {
      if entry.name == name and entry.first != nothing {
        forger.forge_next(entry.first, entry.first)
      }
    }

    drive = Drive.new(forger.disk)
    _ = drive.mount()
  }

  drive
}

fn fits_without(start: Drive, purged: [Listing], text: [u8]) -> Bool {
  var drive = copy start
  for letter in purged { drive.purge(letter.name) }
  drive.save("novel", text) catch :disk_full | :directory_full { return false }
  true
}

fn check_example(start: Drive, text: [u8]) {
  var drive = copy start
  save_novel(edit drive, text) catch :disk_full | :directory_full {
    expect drive.disk.write_count == start.disk.write_count
    expect not fits_without(
      start,
      start.wastebasket().filter(letter => letter.damage is none),
      text,
    )
    return
  }

  expect drive.read("novel") == text
  purged = start.wastebasket().filter(letter => not drive.wastebasket().has(letter))
  for spared in purged {
    expect not fits_without(start, purged.filter(letter => letter != spared), text)
  }
}

test "the example saves and needed all that it purged, or else can't and writes nothing" (
  letters: List<Letter>,
  has_novel: Bool,
) {
  start = drive_with(letters, has_novel)
  for clusters in 0..=cluster_count + 1 {
    for extra in [0, 1] { check_example(start, sample_text(clusters * 1024 + extra)) }
  }
}

test "in a full directory, the example purges one letter, even a marked one, if there's any" {
  first = Letter { clusters: 2, fate: each(Fate.all) }
  others = List.filled(7, Letter { clusters: 0, fate: each(Fate.kept, Fate.discarded) })
  start = drive_with([first] + others, has_novel: false)
  expect not fits_without(start, [], "")
  var drive = copy start
  if start.wastebasket().is_empty() {
    expect save_novel(edit drive, "x") fails :directory_full
  } else {
    save_novel(edit drive, "x")
    expect drive.wastebasket().size == start.wastebasket().size - 1
  }
}
