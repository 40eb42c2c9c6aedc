// Keeps the chain of a slot whose entry is bad, by giving the slot a new entry under a made-up
// name.
//
// A mount does this before it sweeps, and then treats a rescued letter like any other. A rescue is
// one write to the letter's own slot, so it needs no room. It changes no link, and takes no name
// that another slot could get, so after an ejection the remaining rescues come out just as they
// would have.
part proofs/rescue

import ./chains { are_distinct, is_on }
import ./directory { Contents, Entry, Title, contents_on, entry_at, on_desk }
import ./disk { Disk }
import ./fat { Link, trusted_links }
import ./layout { Cluster, Layout, Slot, cluster_size }
import ./names { Filed, Key, Names, are_in, has_title }
import ./problem { Problem }
import ./rules {
  State, has_bad_slot, is_foremost, is_kept_or_damaged, is_bad_slot, is_titled, notes_damage_of,
  slot_titled,
}
import ./sweep { Head, Kept, have_distinct_owners, sweep }
import ./texts

// Rescues each of these slots that has a cluster. `taken` has the names of the other letters.
pub fn rescue(edit disk: Disk, layout: Layout, taken: Names, bad_slots: [Slot]) fails Problem {
  spec was = contents_on(old disk, layout)
  spec links = trusted_links(old disk, layout)
  spec rescued = rescued_contents(links, was)

  proved require layout.fits(disk), taken.is_valid(), has_titles_of(taken.filed, was)
  proved require are_distinct(bad_slots),
    every slot in bad_slots { is_bad_slot(was, slot) and not taken.filed.has(slot) }
  proved require every slot in 0..was.size { is_on(bad_slots, slot) or not is_bad_slot(was, slot) }
  claim never panics except [Disk.count_write]
  claim fails or disk.is_still_in(old disk)
  claim layout.changes_only(old disk, disk, :directory)
  claim is_partly_rescued(links, was, contents_on(disk, layout))
  claim if succeeds {
    contents_on(disk, layout) == rescued
  } else {
    fails :ejected and disk.is_ejected()
  }

  found = fat.load(disk, layout, fat.choose(disk, layout))
  kept = find_chains(found, layout.slot_count(), bad_slots)
  for at, slot in bad_slots {
    invariant is_partly_rescued(links, was, contents_on(disk, layout))
    invariant every done in 0..at {
      contents_on(disk, layout)[bad_slots[done]] == rescued[bad_slots[done]]
    }

    chain = kept[at].chain
    prove is_rescuable(links, was, slot) == (chain.size > 0)
    first = chain.first() else continue
    name = unused_name(disk, layout, taken, slot, proof_only(was))
    size = u32(chain.size * cluster_size)
    entry = Entry { title: on_desk(name), first, size, checksum: none, damage: :lost_entry }
    prove entry == rescued_entry(links, was, slot)
    directory.store(edit disk, layout, slot, :letter(entry))
  }
}

// The letters' sizes are lost, so each chain goes on for as long as it's the slot's own.
fn find_chains(found: [Link?], slot_count: Size, slots: [Slot]) -> List<Kept> {
  proved require found.size < 1 << 32,
    are_distinct(slots),
    every slot in slots { slot < slot_count }
  claim never panics
  claim result.size == slots.size and every at, slot in slots {
    chain = result[at].chain
    chain == rescued_chain(found, slot)
      and chain.first() == start_of(found, slot)
      and chain.size <= found.size
  }

  starts = find_starts(found, slot_count)
  heads = slots.map(slot => Head { owner: slot, first: starts[slot], length: found.size })
  kept = sweep(found, heads).kept
  prove every at, slot in slots {
    chain = kept[at].chain
    chain == rescued_chain(found, slot)
      and chain.first() == start_of(found, slot)
      and chain.size <= found.size
  } by {
    sweep_keeps_rescued_chain(found, heads, at)
  }

  kept
}

// Returns each slot's lowest cluster that none of its clusters leads to, or else just its lowest.
fn find_starts(found: [Link?], slot_count: Size) -> List<Cluster?> {
  proved require found.size < 1 << 32
  claim never panics
  claim result.size == slot_count and every slot, start in result { start == start_of(found, slot) }

  is_follower = find_followers(found)
  var starts = List<Cluster?>.filled(slot_count, none)
  for cluster, link in found {
    invariant every slot, start in starts { is_start_below(found, slot, start, cluster) }

    owner = link?.owner else continue
    if owner >= slot_count { continue }
    if starts[owner] is some(start) and (is_follower[cluster] or not is_follower[start]) {
      continue
    }

    starts[owner] = u32(cluster)
  }

  starts
}

// Says for each cluster whether one with the same owner leads to it.
fn find_followers(found: [Link?]) -> List<Bool> {
  claim never panics
  claim result.size == found.size
    and every cluster in 0..found.size { result[cluster] == is_led_to(found, cluster) }

  var is_follower = List.filled(found.size, false)
  for at, link in found {
    invariant is_follower.size == found.size and every cluster in 0..found.size {
      is_follower[cluster] == any done in 0..at { leads_to(found, done, cluster) }
    }

    next = link?.next else continue
    if next < found.size and found[next]?.owner == link?.owner { is_follower[next] = true }
  }

  is_follower
}

// A letter's name can only be in one slot's way, so all the retries are no more than the letters.
fn unused_name(
  disk: Disk,
  layout: Layout,
  taken: Names,
  slot: Slot,
  contents: ProofOnly<List<Contents>>,
) -> Text {
  proved require layout.fits(disk), taken.is_valid(), are_in(taken.filed, contents_on(disk, layout))
  proved require has_titles_of(taken.filed, contents), contents.size < 1 << 32
  claim never panics
  claim terminates
  claim result == rescued_name(contents, slot)

  proof rescued_name_is_unused(contents, slot)
  var name = "rescued-{slot}", attempt = 1
  while taken.find(disk, layout, Key.of(on_desk(name))) is not none {
    invariant 1 <= attempt <= unused_attempt(contents, slot, 1)
      and name == made_up_name(slot, attempt)
    decreases unused_attempt(contents, slot, 1) - attempt

    attempt += 1
    name = "rescued-{slot}-{attempt}"
  }

  name
}

// The claims about rescues are written in these terms.

// What a disk says once each of its bad slots that has a cluster has been rescued.
pub spec fn after_rescues(state: State) -> State {
  State { ..state, contents: rescued_contents(state.links, state.contents) }
}

pub spec fn rescued_contents(links: [Link?], contents: [Contents]) -> [Contents] {
  opaque

  claim result.size == contents.size
  claim every slot in 0..contents.size { result[slot] == rescued_slot(links, contents, slot) }

  range_list(0, contents.size).map(slot => rescued_slot(links, contents, slot))
}

spec fn rescued_slot(links: [Link?], contents: [Contents], slot: Int) -> Contents {
  require 0 <= slot < contents.size

  if is_rescuable(links, contents, slot) {
    :letter(rescued_entry(links, contents, slot))
  } else {
    contents[slot]
  }
}

// Every directory is within this size, which shows that a made-up name fits in an entry.
pub spec fn is_rescuable(links: [Link?], contents: [Contents], slot: Int) -> Bool {
  contents.size < 1 << 32 and is_bad_slot(contents, slot) and start_of(links, slot) is not none
}

pub spec fn has_nothing_to_rescue(links: [Link?], contents: [Contents]) -> Bool {
  opaque
  every slot in 0..contents.size { not is_rescuable(links, contents, slot) }
}

spec fn rescued_entry(links: [Link?], contents: [Contents], slot: Int) -> Entry {
  require 0 <= slot < contents.size < 1 << 32

  Entry {
    title: rescued_title(contents, slot),
    first: start_of(links, slot),
    size: u32.wrap(rescued_chain(links, slot).size * 1024),
    checksum: none,
    damage: :lost_entry,
  }
}

spec fn owns(links: [Link?], slot: Int, cluster: Int) -> Bool {
  0 <= cluster < links.size and links[cluster] is some(link) and link.owner == slot
}

// Whether the one cluster leads to the other, and they have the same owner.
spec fn leads_to(links: [Link?], from: Int, to: Int) -> Bool {
  0 <= from < links.size
    and links[from] is some(link)
    and link.next is some(next)
    and next == to
    and owns(links, link.owner, to)
}

spec fn is_led_to(links: [Link?], cluster: Int) -> Bool {
  opaque
  any other in 0..links.size { leads_to(links, other, cluster) }
}

spec fn start_of(links: [Link?], slot: Int) -> Cluster? {
  opaque

  claim if links.size < 1 << 32 {
    if result is some(start) {
      owns(links, slot, start)
    } else {
      every cluster in 0..links.size { not owns(links, slot, cluster) }
    }
  }

  start = lowest_head(links, slot) else lowest_cluster(links, slot)
  if start is some(cluster) { u32.wrap(cluster) } else { none }
}

// The slot's lowest cluster that none of its clusters leads to.
spec fn lowest_head(links: [Link?], slot: Int) -> Int? {
  opaque

  claim if result is some(head) { owns(links, slot, head) and not is_led_to(links, head) }
  claim every lower in 0..(result else links.size) {
    not owns(links, slot, lower) or is_led_to(links, lower)
  }

  range_list(0, links.size)
    .find_where(each => owns(links, slot, each) and not is_led_to(links, each))
}

spec fn lowest_cluster(links: [Link?], slot: Int) -> Int? {
  opaque

  claim if result is some(cluster) { owns(links, slot, cluster) }
  claim every lower in 0..(result else links.size) { not owns(links, slot, lower) }

  links.find_where(link => link is some(used) and used.owner == slot)
}

spec fn rescued_chain(links: [Link?], slot: Int) -> [Cluster] {
  opaque
  walk(links, slot, links.size)
}

// The clusters that a rescue has passed after this many steps.
spec fn walk(links: [Link?], slot: Int, steps: Int) -> [Cluster] {
  if steps <= 0 { return [] }
  passed = walk(links, slot, steps - 1)
  next = step_from(links, slot, passed.last()) else return passed
  if owns(links, slot, next) and not is_on(passed, next) { passed + [next] } else { passed }
}

spec fn step_from(links: [Link?], slot: Int, last: Cluster?) -> Cluster? {
  cluster = last else return start_of(links, slot)
  if cluster < links.size { links[cluster]?.next } else { none }
}

spec fn rescued_title(contents: [Contents], slot: Int) -> Title {
  on_desk(rescued_name(contents, slot))
}

pub spec fn rescued_name(contents: [Contents], slot: Int) -> [u8] {
  made_up_name(slot, unused_attempt(contents, slot, 1))
}

spec fn made_up_name(slot: Int, attempt: Int) -> [u8] {
  opaque

  claim result.size <= 46 and (result.size > 0) == are_in_range(slot, attempt)

  if not are_in_range(slot, attempt) { return [] }
  proof number_is_short(slot)
  proof number_is_short(attempt)
  stem = "rescued-" + signed_decimal(slot)
  if attempt == 1 { stem } else { stem + "-" + signed_decimal(attempt) }
}

spec fn are_in_range(slot: Int, attempt: Int) -> Bool {
  0 <= slot <= 1 << 32 and 1 <= attempt <= 1 << 32
}

// The first attempt from this one on whose name no letter on the desk has.
spec fn unused_attempt(contents: [Contents], slot: Int, from: Int) -> Int {
  decreases contents.size + 1 - from
  claim from <= result <= max(from, contents.size + 1)
  claim every attempt in from..result { is_taken(contents, slot, attempt) }
  claim result > contents.size or not is_taken(contents, slot, result)

  if from <= contents.size and is_taken(contents, slot, from) {
    unused_attempt(contents, slot, from + 1)
  } else {
    from
  }
}

spec fn is_taken(contents: [Contents], slot: Int, attempt: Int) -> Bool {
  slot_titled(contents, on_desk(made_up_name(slot, attempt))) is not none
}

// Whether just the titles that the directory has are filed.
pub spec fn has_titles_of(filed: Filed, contents: [Contents]) -> Bool {
  are_in(filed, contents) and every title: Title {
    has_title(filed, title) == (slot_titled(contents, title) is not none)
  }
}
