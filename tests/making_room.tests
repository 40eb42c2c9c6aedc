// README.md's way to make room on a full disk.
import typewriter { Disk, Drive }
import ./helpers { sample_text }

const readme: Str = embed "../README.md"
const this_file: Str = embed "making_room.tests"

fn save_novel(edit drive: Drive, text: [u8]) {
  drive.save("novel", text) catch :disk_full | :directory_full {
    for letter in drive.wastebasket() { drive.purge(letter.name) }
    drive.save("novel", text)
  }
}

test "the body of save_novel is the README's example" {
  section = readme.cut_text("### Making room").1 else panic("the README has that section")
  example = (section.cut_text("```stet\n").1 else panic("it has an example")).cut_text("```").0
  body = example.lines().map(line => if line.is_empty() { "" } else { "  {line}" }).join("\n")
  expect this_file.contains("text: [u8]) \{\n{body}\n}\n")
}

test "the example purges nothing for a text that won't fit, and no more than it must" {
  var drive = Drive.new(Disk.blank(2880))
  drive.format()
  _ = drive.mount()
  drive.save("novel", sample_text(700_000))
  for name in ["tax", "vat"] {
    drive.save(name, "x")
    drive.discard(name)
  }

  expect drive.free_clusters() == 647
  writes = drive.disk.write_count
  expect save_novel(edit drive, sample_text(700_000, seed: 1)) fails :disk_full
  expect drive.disk.write_count == writes

  text = sample_text(663_552, seed: 2)
  save_novel(edit drive, text)
  expect drive.read("novel") == text and drive.wastebasket().size == 1
}
