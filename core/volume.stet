// A mounted disk's letters and free space. The calls are in volume/, and this has what they share.
//
// Every change keeps one thing true between any two writes: each entry in the directory leads to a
// chain that's whole in both tables, and to its text. So a chain is recorded before its entry is
// written, and is freed only once its entry is gone. The worst that an ejection can leave is a
// chain with no entry, which the next mount reclaims.

part volume/reading, volume/renaming, volume/saving, volume/wastebasket, proofs/volume

import crc { crc32_of }
import ./catalog { Catalog }
import ./chains {
  Chains, are_distinct, chain_from, is_chain, is_free_list, is_on, is_path, is_split,
}
import ./directory {
  Contents, Entry, Place, Title, contents_on, entry_at, has_letter, in_wastebasket, is_storable,
  max_name_size, on_desk,
}
import ./disk { Disk }
import ./fat { Link, links_on, tables_agree }
import ./handover { after_settling, can_hand_over, handed_over, is_settled }
import ./links
import ./layout { Cluster, Layout, Slot, cluster_size, clusters_for }
import ./listing { Listing, listings_of, lists_letters }
import ./names { Filed, Key, are_in, has_title }
import ./problem { Problem }
import ./rules {
  Lookup, Namesakes, State, has_bad_slot, has_sound_table, is_in_order, is_titled, length_of,
  slot_titled, spares_others, state_on,
}
import ./texts { data_on, differ_only_on, is_cluster_unchanged, text_in }

pub data Volume { layout: Layout, chains: Chains, catalog: Catalog }

inline fn Volume.has(self, disk: Disk, title: Title) -> Bool {
  @find(disk, Key.of(title)) is not none
}

fn Volume.find(self, disk: Disk, key: Key) -> Slot? {
  spec contents = contents_on(disk, @layout)

  proved require @knows(disk), key.is_right()
  proved require every cluster in @chains.free { cluster < @layout.cluster_count }
  claim never panics
  claim if result is some(slot) {
    slot_titled(contents, key.title) == Int(slot)
      and is_home_of(contents, slot, key.title)
      and @catalog.names.filed.get(slot) == key.title
  } else {
    slot_titled(contents, key.title) is none and not has_title(@catalog.names.filed, key.title)
  }

  if @catalog.names.guess(@layout, key) is some((slot, first)) {
    directory.prefetch(disk, @layout, slot)
    links.prefetch_next(disk, @layout, first)
    @prefetch_free(disk, :name_is_sought)
  }

  @catalog.names.find(disk, @layout, key)
}

// The moments between one save's text and the next's when memory would otherwise be idle, or
// fetching a single line. They're in the order of a save, a read and another save. Each is used to
// fetch the cluster at a different position in the next chain to be allocated.
table Lull         | position: Size {
  save_ends        | 0
  read_starts      | 1
  read_checks_text | 2
  save_starts      | 3
  name_is_sought   | 4
}

inline fn Volume.prefetch_free(self, disk: Disk, lull: Lull) {
  proved require every cluster in @chains.free { cluster < @layout.cluster_count }
  claim never panics

  cluster = @chains.free.get(@chains.free.size - 1 - lull.position)
  texts.prefetch(disk, @layout, cluster, cluster_size)
}

// The claims about a volume are written in these terms.

// Whether its catalog agrees with the disk's directory.
pub spec fn Volume.knows(self, disk: Disk) -> Bool {
  @layout.fits(disk) and @catalog.agrees_with(contents_on(disk, @layout))
}

pub spec fn Volume.is_mounted_on(self, disk: Disk) -> Bool {
  @knows(disk) and is_in_order(disk, @layout, @chains.free)
}

// Whether the next mount can go by the first table and this catalog. Every call that finishes
// leaves that, and so does an ejected one, unless it's a revise or a restore.
pub spec fn Volume.survives(self, earlier: Volume, was: Disk, disk: Disk) -> Bool {
  claim if result {
    not has_bad_slot(contents_on(disk, @layout)) and is_settled(contents_on(disk, @layout))
  } by {
    agreement_leaves_none_bad(@catalog, contents_on(disk, @layout))
  }

  @layout == earlier.layout
    and @layout.keeps_labels(was, disk)
    and @knows(disk)
    and has_sound_table(disk, @layout, :first)
}
