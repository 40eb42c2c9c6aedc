// The owner rewrites a letter, and pulls the disk out a little later on each try.
import typewriter { Disk, Drive }

fn main() {
  var drive = Drive.new(Disk.blank(2880))
  drive.format()
  _ = drive.mount()
  drive.save("aunt", "Dear Aunt, thank you for the socks.")

  for writes in 0..5 {
    drive.eject_after(writes)
    drive.save("aunt", "Dear Aunt, thank you for the lovely socks.") catch :ejected {}

    drive.reinsert()
    report = drive.mount()
    text = drive.read("aunt").utf8_lossy()
    Console.print(
      "ejected after {writes.with_noun("write", "writes")}, {report.reclaimed_clusters} reclaimed: {text}"
    )
  }

  for letter in drive.list() { Console.print("{letter.name}: {letter.size} bytes") }
}
