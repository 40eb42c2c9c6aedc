// Compares the drive with a Map from names to texts.
import typewriter { Drive, Listing, MountReport }
import ./helpers { mounted_drive, remount, sample_text }
import ./inspector { faults_of }

// The table takes two sectors, and a few large letters fill the disk.
const cluster_count = 70

type Name = aunt | bank | cousin
type TextSize = Int where 0 <= it <= 40_000
type Writes = Int where 0 <= it <= 90
type Step = save(Name, TextSize) | delete(Name) | remount | eject_after(Writes)
type Steps = List<Step> where it.size <= 20
type Letters = Map<Text, List<u8>>

fn room_left(letters: Letters) -> Int {
  cluster_count - letters.values().sum(text => text.size.ceil_div(1024))
}

fn holds(drive: Drive, letters: Letters) -> Bool {
  drive.list() == letters.keys().sorted().map(name => Listing { name, size: letters[name].size })
    and letters.all((name, text) => drive.read(name) == text)
    and drive.free_clusters() == room_left(letters)
}

test "the drive behaves like a Map of letters, wherever it's ejected" (steps: Steps) {
  var drive = mounted_drive(cluster_count), letters = Letters()
  for number, step in steps {
    earlier = copy letters
    take_step(edit drive, edit letters, step, seed: number) catch :ejected {
      drive.reinsert()
      expect drive.mount().lost_entries == 0
      if holds(drive, earlier) { letters = earlier }
    }

    expect holds(drive, letters)
    expect faults_of(drive.disk, cluster_count) == []
  }
}

// The Map is changed first, so after an ejection it has what the step was meant to leave.
fn take_step(edit drive: Drive, edit letters: Letters, step: Step, seed: Int) {
  match step {
    :save(name, size) => {
      text = sample_text(size, seed)
      if size <= room_left(letters) * 1024 {
        letters[name.name] = text
        drive.save(name.name, text)
      } else {
        expect drive.save(name.name, text) fails :disk_full
      }
    }
    :delete(name) => if letters.swap_remove(name.name) is none {
      expect drive.delete(name.name) fails :not_found
    } else {
      drive.delete(name.name)
    }
    :remount => expect remount(edit drive) == MountReport {}
    :eject_after(writes) => drive.eject_after(writes)
  }
}
