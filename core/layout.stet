// Where everything is on a disk. The layout follows from the disk's size alone:
//
//     label | first table | second table | directory | clusters | spare sectors | label

import ./disk { Disk, Sector, SectorCount, sector_size }

pub const sectors_per_cluster = 2
pub const cluster_size = sectors_per_cluster * sector_size
pub const links_per_sector = 63
pub const entries_per_sector = 8

// The number of a data cluster.
pub type Cluster = u32

// The position of an entry in the directory.
pub type Slot = u32

// This is what fits on the largest disk.
const max_clusters = 3_889_472

pub type ClusterCount = Int where 1 <= it <= max_clusters

pub type Twin = first | second

pub data Layout { sector_count: SectorCount, cluster_count: ClusterCount }
  where sectors_for(cluster_count) <= sector_count

// Returns the size of the smallest disk that has this many clusters.
pub fn sectors_for(cluster_count: ClusterCount) -> SectorCount {
  2
    + 2 * cluster_count.ceil_div(links_per_sector)
    + cluster_count.ceil_div(entries_per_sector)
    + cluster_count * sectors_per_cluster
}

// Returns the layout with as many clusters as fit.
pub fn Layout.of(sector_count: SectorCount) -> Layout {
  claim never panics
  claim terminates
  claim result.sector_count == sector_count

  // 504 clusters take 1,008 sectors, 16 in the tables and 63 in the directory. Rounding those up to
  // whole sectors can leave room for one or two fewer than this.
  var cluster_count = min((sector_count - 2) * 504 / 1087, max_clusters)
  while sectors_for(cluster_count) > sector_count { cluster_count -= 1 }
  Layout { sector_count, cluster_count }
}

// The number of sectors in each table.
pub fn Layout.table_size(self) -> Size { @cluster_count.ceil_div(links_per_sector) }

// The directory has a slot for each cluster, so only empty letters can fill it before the disk.
pub fn Layout.directory_size(self) -> Size { @cluster_count.ceil_div(entries_per_sector) }

pub fn Layout.slot_count(self) -> Size { @directory_size() * entries_per_sector }

pub fn Layout.directory_start(self) -> Size { 1 + 2 * @table_size() }

pub fn Layout.data_start(self) -> Size { @directory_start() + @directory_size() }

pub fn Layout.label_sector(self, twin: Twin) -> Size {
  match twin {
    :first => 0
    :second => @sector_count - 1
  }
}

pub fn Layout.table_sector(self, twin: Twin, index: Size) -> Size {
  require index < @table_size()

  match twin {
    :first => 1 + index
    :second => 1 + @table_size() + index
  }
}

pub fn Layout.directory_sector(self, index: Size) -> Size {
  require index < @directory_size()

  @directory_start() + index
}

pub fn Layout.data_sector(self, cluster: Cluster, part: Size) -> Size {
  require cluster < @cluster_count, part < sectors_per_cluster

  @data_start() + Int(cluster) * sectors_per_cluster + part
}

// The number of clusters that a text of this size fills.
pub fn clusters_for(size: Size) -> Size { size.ceil_div(cluster_size) }

// The claims about a disk's contents are written in these terms.

pub spec type Area = first_label | table(Twin) | directory | clusters | second_label

pub spec fn Layout.fits(self, disk: Disk) -> Bool { @sector_count == disk.sectors.size }

pub spec fn layout_of(disk: Disk) -> Layout {
  claim result.fits(disk)

  Layout.of(disk.sectors.size)
}

pub spec fn Layout.start_of(self, area: Area) -> Int {
  match area {
    :first_label => 0
    :table(:first) => 1
    :table(:second) => 1 + @table_size()
    :directory => @directory_start()
    :clusters => @data_start()
    :second_label => @sector_count - 1
  }
}

pub spec fn Layout.size_of(self, area: Area) -> Int {
  match area {
    :first_label | :second_label => 1
    :table(_) => @table_size()
    :directory => @directory_size()
    :clusters => @cluster_count * sectors_per_cluster
  }
}

pub spec fn Layout.sectors_in(self, disk: Disk, area: Area) -> [Sector] {
  @cut_out(disk.sectors, area)
}

spec fn Layout.cut_out(self, sectors: [Sector], area: Area) -> [Sector] {
  opaque

  claim result.size == @size_of(area)
  claim if sectors.size == @sector_count {
    every at in 0..result.size { result[at] == sectors[@start_of(area) + at] }
  }

  if sectors.size != @sector_count {
    return range_list(0, @size_of(area)).map(_ => disk.blank_sector)
  }

  sectors[@start_of(area)..@start_of(area) + @size_of(area)]
}

pub spec fn Layout.is_unchanged(self, earlier: Disk, later: Disk, area: Area) -> Bool {
  @sectors_in(later, area) == @sectors_in(earlier, area)
}

pub spec fn Layout.changes_only(self, earlier: Disk, later: Disk, area: Area) -> Bool {
  later.follows(earlier)
    and (area == :first_label or @is_unchanged(earlier, later, :first_label))
    and (area == :table(:first) or @is_unchanged(earlier, later, :table(:first)))
    and (area == :table(:second) or @is_unchanged(earlier, later, :table(:second)))
    and (area == :directory or @is_unchanged(earlier, later, :directory))
    and (area == :clusters or @is_unchanged(earlier, later, :clusters))
    and (area == :second_label or @is_unchanged(earlier, later, :second_label))
}

pub spec fn Layout.changes_only_tables(self, earlier: Disk, later: Disk) -> Bool {
  later.follows(earlier)
    and @is_unchanged(earlier, later, :first_label)
    and @is_unchanged(earlier, later, :directory)
    and @is_unchanged(earlier, later, :clusters)
    and @is_unchanged(earlier, later, :second_label)
}

pub spec fn Layout.changes_only_labels(self, earlier: Disk, later: Disk) -> Bool {
  later.follows(earlier)
    and @is_unchanged(earlier, later, :table(:first))
    and @is_unchanged(earlier, later, :table(:second))
    and @is_unchanged(earlier, later, :directory)
    and @is_unchanged(earlier, later, :clusters)
}

pub spec fn Layout.keeps_labels(self, earlier: Disk, later: Disk) -> Bool {
  later.follows(earlier)
    and @is_unchanged(earlier, later, :first_label)
    and @is_unchanged(earlier, later, :second_label)
}

// The areas don't overlap, so a write to one leaves the others alone.
pub proof fn write_stays_in_area(layout: Layout, earlier: Disk, later: Disk, area: Area, at: Int) {
  spec number = layout.start_of(area) + at

  require layout.fits(earlier), 0 <= at < layout.size_of(area)
  require later.differs_only_in(earlier, number, number + 1)

  claim layout.changes_only(earlier, later, area)
  claim layout.sectors_in(later, area)
    == layout.sectors_in(earlier, area).with_item_at(at, later.sectors[number])
}
