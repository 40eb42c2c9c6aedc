// The rules in NOTES.md, in the terms that the claims use. None of this is compiled. It's about the
// bytes on the disk alone, and not about anything that a drive remembers.
part proofs/room, proofs/rules

import crc { crc32_of }
import ./chains { chain_from, is_chain, is_free_list, is_on, run_together }
import ./directory {
  Contents, Damage, Entry, Place, Title, contents_on, entry_at, in_wastebasket, on_desk,
}
import ./disk { Disk, Sector }
import ./fat { Link, is_sound_table, links_on, table_on, tables_agree, trusted_links }
import ./layout { Cluster, Layout, Slot, Twin }
import ./problem { Problem }
import ./texts { data_on, is_cluster_unchanged, text_in }

// What a disk says: each cluster's link, each slot's contents, and the clusters' sectors.
pub spec data State { links: [Link?], contents: [Contents], sectors: [Sector] }

pub spec fn state_on(disk: Disk, layout: Layout) -> State {
  State {
    links: links_on(disk, layout),
    contents: contents_on(disk, layout),
    sectors: data_on(disk, layout),
  }
}

pub spec fn has_sound_table(disk: Disk, layout: Layout, twin: Twin) -> Bool {
  is_sound_table(table_on(disk, layout, twin))
}

// What the disk says by the links that a mount trusts. After any ejection, those are the first
// table's.
pub spec fn trusted_state(disk: Disk, layout: Layout) -> State {
  State { ..state_on(disk, layout), links: trusted_links(disk, layout) }
}

// How a mount leaves a disk. The tables are sound and agree, each cluster is free or belongs to one
// letter, and the list has each free one once.
pub spec fn is_in_order(disk: Disk, layout: Layout, free: [Cluster]) -> Bool {
  has_sound_table(disk, layout, :first)
    and tables_agree(disk, layout)
    and state_on(disk, layout).is_tidy()
    and is_free_list(free, links_on(disk, layout))
}

// The clusters that the letter in this slot leads to.
pub spec fn State.chain_of(self, slot: Int) -> [Cluster] {
  entry = entry_at(@contents, slot) else return []
  chain_from(@links, entry.first)
}

// Whether any letter in this slot has a chain that names it, ends, and isn't too long for it.
pub spec fn State.has_own_chain(self, slot: Int) -> Bool {
  opaque
  entry = entry_at(@contents, slot) else return true
  is_chain(@links, slot, entry.first, @chain_of(slot)) and @chain_of(slot).size <= length_of(entry)
}

pub spec fn State.has_whole_chain(self, slot: Int) -> Bool {
  @has_own_chain(slot)
    and entry_at(@contents, slot) is some(entry)
    and @chain_of(slot).size == length_of(entry)
}

pub spec fn length_of(entry: Entry) -> Int { (entry.size + 1023) / 1024 }

pub spec fn State.have_own_chains(self) -> Bool {
  every slot in 0..@contents.size { @has_own_chain(slot) }
}

pub spec fn State.have_whole_chains(self) -> Bool {
  @have_own_chains() and every slot in 0..@contents.size {
    entry_at(@contents, slot) is none or @has_whole_chain(slot)
  }
}

pub spec fn State.is_empty(self) -> Bool {
  (every link in @links { link is none }) and every each in @contents { each is :vacant }
}

// Whether the cluster is on the chain of the letter that its link names.
pub spec fn State.is_held(self, cluster: Int) -> Bool {
  0 <= cluster < @links.size
    and @links[cluster] is some(link)
    and is_on(@chain_of(link.owner), cluster)
}

// Whether each letter has a chain of its own, and every other cluster is free.
pub spec fn State.is_tidy(self) -> Bool {
  @have_own_chains() and every cluster, link in @links { link is none or @is_held(cluster) }
}

// The table with every cluster freed that no letter holds.
pub spec fn State.held_links(self) -> [Link?] {
  opaque

  claim result.size == @links.size
  claim every cluster, link in result {
    link == if @is_held(cluster) { @links[cluster] } else { none }
  }

  range_list(0, @links.size).map(cluster => if @is_held(cluster) { @links[cluster] } else { none })
}

// What there is under a title.
pub spec type Lookup =
  | missing
  | whole([u8])
  // What's left of a letter whose chain is short, or whose text has decayed.
  | damaged([u8])
  // A letter that has no chain of its own. A mount cuts its chain where it goes wrong.
  | tangled

pub spec fn State.look_up(self, title: Title) -> Lookup {
  opaque

  claim (result is :missing) == (slot_titled(@contents, title) is none)

  slot = slot_titled(@contents, title) else return :missing
  if @text_of(slot) is some(text) { return :whole(text) }
  if @remains_of(slot) is some(remains) { :damaged(remains) } else { :tangled }
}

// The lowest slot that has a letter of this title.
pub spec fn slot_titled(contents: [Contents], title: Title) -> Int? {
  opaque

  claim if result is some(slot) {
    is_titled(contents, slot, title)
      and every lower in 0..slot { not is_titled(contents, lower, title) }
  } else {
    every slot in 0..contents.size { not is_titled(contents, slot, title) }
  }

  contents.find_where(each => each is :letter(entry) and entry.title == title)
}

pub spec fn is_titled(contents: [Contents], slot: Int, title: Title) -> Bool {
  entry_at(contents, slot) is some(entry) and entry.title == title
}

// Whether the slot has the first letter of some title.
pub spec fn is_foremost(contents: [Contents], slot: Int) -> Bool {
  entry_at(contents, slot) is some(entry) and slot_titled(contents, entry.title) == slot
}

// Whether the slot is unreadable or repeats a title, so that a mount has to rescue or clear it. A
// leaving letter would count too, so this is asked once those have been settled.
pub spec fn is_bad_slot(contents: [Contents], slot: Int) -> Bool {
  0 <= slot < contents.size and contents[slot] is not :vacant and not is_foremost(contents, slot)
}

pub spec fn has_bad_slot(contents: [Contents]) -> Bool {
  opaque
  any slot in 0..contents.size { is_bad_slot(contents, slot) }
}

pub spec fn clears_a_slot(was: [Contents], now: [Contents]) -> Bool {
  any slot in 0..min(was.size, now.size) { was[slot] is not :vacant and now[slot] is :vacant }
}

// The text of the letter in this slot, if all of it is there and has the right checksum.
pub spec fn State.text_of(self, slot: Int) -> [u8]? {
  opaque
  entry = entry_at(@contents, slot) else return none
  if not @has_whole_chain(slot) { return none }
  text = text_in(@sectors, @chain_of(slot), entry.size)
  if crc32_of(0, text) == entry.checksum { text } else { none }
}

// As much of the letter in this slot as its own chain holds, if it has one.
pub spec fn State.remains_of(self, slot: Int) -> [u8]? {
  opaque
  entry = entry_at(@contents, slot) else return none
  if not @has_own_chain(slot) { return none }
  text_in(@sectors, @chain_of(slot), min(Int(entry.size), @chain_of(slot).size * 1024))
}

// Whether each letter that wasn't tangled is as it was, and no letter has appeared or gone.
pub spec fn State.keeps_letters_of(self, earlier: State) -> Bool {
  every title: Title {
    @look_up(title) == earlier.look_up(title)
      or (earlier.look_up(title) is :tangled and @look_up(title) is not :missing)
  }
}

// The same, but letters may have appeared, so long as none of those is whole.
pub spec fn State.adds_only_damaged_to(self, earlier: State) -> Bool {
  opaque
  every title: Title { is_kept_or_damaged(earlier.look_up(title), @look_up(title)) }
}

pub spec fn is_kept_or_damaged(earlier: Lookup, later: Lookup) -> Bool {
  match earlier {
    :missing => later is not :whole(_)
    :tangled => later is not :missing
    :whole(_) | :damaged(_) => later == earlier
  }
}

// Whether every other title has just what it had, even if that's a damaged letter, and each of
// those letters has the same entry, links and clusters.
pub spec fn State.leaves_others_in(self, earlier: State, title: Title) -> Bool {
  opaque
  (every other: Title { other == title or @look_up(other) == earlier.look_up(other) })
    and every slot in 0..earlier.contents.size {
      if entry_at(earlier.contents, slot) is some(entry) and entry.title != title {
        entry_at(@contents, slot) == entry
          and every cluster in earlier.chain_of(slot) { is_cluster_kept(earlier, self, cluster) }
      }
    }
}

// What one name has on the desk and in the wastebasket.
pub spec data Namesakes { letter: Lookup, discarded: Lookup }

pub spec fn State.namesakes(self, name: [u8]) -> Namesakes {
  Namesakes { letter: @look_up(on_desk(name)), discarded: @look_up(in_wastebasket(name)) }
}

// What a discard, a revise or a restore leaves: a new letter or none, and the old one discarded.
pub spec fn Namesakes.replaced_by(self, letter: Lookup) -> Namesakes {
  Namesakes { letter, discarded: @letter }
}

// With no other text to replace, a revise leaves the wastebasket alone.
pub spec fn Namesakes.revised_to(self, text: [u8]) -> Namesakes {
  if @letter is :missing or @letter == :whole(text) {
    Namesakes { ..self, letter: :whole(text) }
  } else {
    @replaced_by(:whole(text))
  }
}

// Whether the draft is the only copy that reads, so that the letter mustn't displace it.
pub spec fn Namesakes.has_only_draft_whole(self) -> Bool {
  @letter is :damaged(_) and @discarded is :whole(_)
}

// Whether nothing has changed, except that a letter which was to be displaced may be gone.
pub spec fn Namesakes.at_most_displaces(self, earlier: Namesakes) -> Bool {
  @letter == earlier.letter
    and (@discarded == earlier.discarded or (@discarded is :missing and @letter is not :missing))
}

// Whether every other name has just what it had, in both places.
pub spec fn State.leaves_other_names_in(self, earlier: State, name: [u8]) -> Bool {
  every other: Title {
    other.name == name or @look_up(other) == earlier.look_up(other)
  }
}

// Whether any letter of this name in these places has the new name, and no other text has moved.
pub spec fn State.has_renamed(
  self,
  earlier: State,
  name: [u8],
  new_name: [u8],
  places: [Place],
) -> Bool {
  every title: Title {
    renamed = earlier.look_up(Title { ..title, name })
    @look_up(title)
      == if renamed is :missing or not places.has(title.place) {
        earlier.look_up(title)
      } else if title.name == new_name {
        renamed
      } else if title.name == name {
        :missing
      } else {
        earlier.look_up(title)
      }
  }
}

// Whether every link, cluster and entry is as it was, except that entries of this name may have the
// new one. So no size or mark has changed, and no room has been taken or freed.
pub spec fn State.at_most_renames(self, earlier: State, name: [u8], new_name: [u8]) -> Bool {
  changes_only_titles(earlier, self) and every slot in 0..@contents.size {
    if entry_at(earlier.contents, slot) is some(was) and entry_at(@contents, slot) is some(now) {
      now.title == was.title
        or (was.title.name == name and now.title == Title { ..was.title, name: new_name })
    }
  }
}

// Whether the letter's chain leads to a cluster that another letter's does. An entry that repeats a
// title doesn't count as a letter.
pub spec fn State.is_cross_linked(self, slot: Int) -> Bool {
  any other in 0..@contents.size {
    other != slot
      and is_foremost(@contents, other)
      and run_together(@links, entry_at(@contents, slot)?.first, entry_at(@contents, other)?.first)
  }
}

// What a mount has to note of the letter in this slot.
pub spec fn State.damage_of(self, slot: Int) -> Damage? {
  if @is_cross_linked(slot) { return :cross_linked }
  if entry_at(@contents, slot)?.damage is some(noted) { return noted }
  if @has_whole_chain(slot) { none } else { :broken_chain }
}

// Whether the first letter of each title has just the damage noted that it had earlier, and the
// same checksum or lack of one.
pub spec fn notes_damage_of(earlier: State, contents: [Contents]) -> Bool {
  every slot in 0..earlier.contents.size {
    if is_foremost(earlier.contents, slot) {
      entry_at(contents, slot) is some(entry)
        and entry.title == entry_at(earlier.contents, slot)?.title
        and entry.checksum == entry_at(earlier.contents, slot)?.checksum
        and entry.damage == earlier.damage_of(slot)
    }
  }
}

// Whether the text fits in the free clusters.
pub spec fn State.has_room_for(self, text: [u8]) -> Bool {
  text.size <= 1024 * @links.count(link => link is none)
}

// Why a save can't be made, if it can't.
pub spec fn State.refusal_to_save(self, name: [u8], text: [u8]) -> Problem? {
  if not (1 <= name.size <= 46) { return :bad_name }
  if not @has_room_for(text) { return :disk_full }
  if @look_up(on_desk(name)) is :missing and not @contents.has(:vacant) { return :directory_full }
  none
}

// The same for a revise, to which the room of a letter that it displaces counts as free.
pub spec fn State.refusal_to_revise(self, name: [u8], text: [u8]) -> Problem? {
  had = @namesakes(name)
  if had.letter is :missing { return @refusal_to_save(name, text) }
  if had.letter == :whole(text) { return none }
  if had.has_only_draft_whole() { return :damaged }
  room = @links.count(link => link is none) + @clusters_under(in_wastebasket(name))
  if text.size > 1024 * room { return :disk_full }
  if had.discarded is :missing and not @contents.has(:vacant) { return :directory_full }
  none
}

// The same for a rename, which never takes a title from another letter, even a discarded one.
pub spec fn State.refusal_to_rename(self, name: [u8], new_name: [u8]) -> Problem? {
  had = @namesakes(name)
  others = @namesakes(new_name)
  if had.letter is :missing { return :not_found }
  if not (1 <= new_name.size <= 46) { return :bad_name }
  if new_name == name { return none }
  if others.letter is not :missing { return :name_taken }
  if had.discarded is not :missing and others.discarded is not :missing { return :name_taken }
  none
}

pub spec fn State.clusters_under(self, title: Title) -> Int {
  slot = slot_titled(@contents, title) else return 0
  @chain_of(slot).size
}

pub spec fn is_cluster_kept(earlier: State, later: State, cluster: Int) -> Bool {
  later.links.get(cluster) == earlier.links.get(cluster)
    and is_cluster_unchanged(earlier.sectors, later.sectors, cluster)
}

pub spec fn State.has_same_letters_as(self, earlier: State) -> Bool {
  every title: Title { @look_up(title) == earlier.look_up(title) }
}

// In a tidy state, a cluster is on the chain of the letter that its link names, and on no other. A
// free one is on none.
pub proof fn each_cluster_is_free_or_has_one_letter(state: State, cluster: Int) {
  require state.is_tidy(), 0 <= cluster < state.links.size
  claim every slot in 0..state.contents.size {
    is_on(state.chain_of(slot), cluster)
      == (state.links[cluster] is some(link) and link.owner == slot)
  }

  claim if state.links[cluster] is some(link) { entry_at(state.contents, link.owner) is not none }
}
