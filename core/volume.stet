// A mounted disk's letters and free space.
import ./chains { Chains }
import ./directory { Entry }
import ./layout { Layout, Slot }

// An entry, and where it is in the directory.
pub data Filed { slot: Slot, entry: Entry }

pub data Volume {
  layout: Layout,
  chains: Chains,
  letters: Map<Text, Filed>,
  vacant_slots: List<Slot>,
}
