// A file system for an electronic typewriter, which keeps letters safe when its disk is ejected in
// the middle of a save.

pub module

import ./core/catalog { Catalog }
import ./core/directory
import ./core/disk
import ./core/fat
import ./core/layout
import ./core/mount
import ./core/problem
import ./core/volume { Volume }

pub type ClusterCount = layout.ClusterCount
pub type Damage = directory.Damage
pub type Disk = disk.Disk
pub type Listing = volume.Listing
pub type MountReport = mount.MountReport
pub type Problem = problem.Problem
pub type SectorCount = disk.SectorCount
pub type TableChoice = fat.TableChoice

pub const sector_size = disk.sector_size
pub const cluster_size = layout.cluster_size
pub const max_name_size = directory.max_name_size

// Returns the size of the smallest disk that has this many clusters.
pub fn sectors_for(cluster_count: ClusterCount) -> SectorCount { layout.sectors_for(cluster_count) }

// A drive with a disk in it. It owns the disk, so nothing can change that behind a mount's back.
//
// For the same reason, the directory only has to be checked once. `catalog` keeps what's known of
// it from an unmount until the next mount.
pub type Drive { pub readonly disk: Disk, volume: Volume?, catalog: Catalog? = none }

// Puts a disk in a new drive. It has yet to be mounted.
pub fn Drive.new(take disk: Disk) -> Drive {
  var drive = Drive { disk, volume: none }
  drive.reinsert()
  drive
}

// Erases every letter, and leaves the disk ready to be mounted.
pub fn Drive.format(edit self) fails Problem {
  @volume = none
  @catalog = none
  mount.format(edit @disk)
}

// Picks a sound table, repairs its twin and sweeps the chains. It's safe to eject the disk
// meanwhile.
pub fn Drive.mount(edit self) -> MountReport fails Problem {
  if @disk.is_ejected() { fail :ejected }
  @unmount()
  (mounted, report) = mount.mount(edit @disk, @catalog.take())
  @volume = mounted
  report
}

// Saves a letter, in place of any that has this name. The new text has to fit beside the old one.
// If it fails with :ejected, the letter is entirely old or entirely new. Any other failure changes
// nothing.
pub fn Drive.save(edit self, name: Str, text: [u8]) fails Problem {
  if @disk.is_ejected() { fail :ejected }
  edit mounted = @volume else fail :not_mounted
  mounted.save(edit @disk, name, text)
}

// Deletes a letter. If it fails with :ejected, the letter is either whole or gone.
pub fn Drive.delete(edit self, name: Str) fails Problem {
  if @disk.is_ejected() { fail :ejected }
  edit mounted = @volume else fail :not_mounted
  mounted.delete(edit @disk, name)
}

// Returns a letter's text, or fails with :damaged if that isn't as it was saved.
pub fn Drive.read(self, name: Str) -> List<u8> fails Problem { @mounted().read(@disk, name) }

// Returns what's left of a letter, without checking it. Its end may be missing, and parts may be
// wrong.
pub fn Drive.salvage(self, name: Str) -> List<u8> fails Problem { @mounted().salvage(@disk, name) }

// Lists the letters, in the order of their names' bytes.
pub fn Drive.list(self) -> List<Listing> fails Problem { @mounted().list(@disk) }

// Pulls the disk out now. Every call then fails with :ejected, until it's reinserted.
pub fn Drive.eject(edit self) { @disk.eject() }

// Lets this many more sectors be written, and pulls the disk out just before the next one.
pub fn Drive.eject_after(edit self, writes: Size) { @disk.eject_after(writes) }

// Pushes the disk back in, and calls off any ejection that's still to come. It has to be mounted
// again.
pub fn Drive.reinsert(edit self) {
  @disk.reinsert()
  @unmount()
}

fn Drive.unmount(edit self) {
  if @volume.take() is some(mounted) { @catalog = mounted.catalog }
}

// The number of clusters that no letter holds.
pub fn Drive.free_clusters(self) -> Size fails Problem { @mounted().chains.free.size }

// An ejection can leave the volume's chains ahead of the disk, so it's never used after one.
fn Drive.mounted(self) -> read Volume fails Problem {
  if @disk.is_ejected() { fail :ejected }
  @volume else fail :not_mounted
}
