// Giving a letter another name or place, which changes nothing but its entry.
part of volume

pub fn Volume.rename(edit self, edit disk: Disk, name: Str, new_name: Str) fails Problem {
  spec earlier = state_on(old disk, old @layout)

  proved require @is_mounted_on(disk)
  claim never panics except [Disk.count_write]
  claim fails or disk.is_still_in(old disk)
  claim @survives(old self, old disk, disk)
    and state_on(disk, @layout).at_most_renames(earlier, name, new_name)
  claim if succeeds {
    @is_mounted_on(disk)
      and state_on(disk, @layout).has_renamed(earlier, name, new_name, [:wastebasket, :desk])
  } else {
    state_on(disk, @layout) == earlier
      or state_on(disk, @layout).has_renamed(earlier, name, new_name, [:wastebasket])
  }

  claim if earlier.refusal_to_rename(name, new_name) is some(refusal) {
    fails problem and problem == refusal and disk == old disk and identical(self, old self)
  } else if new_name == name {
    succeeds and disk == old disk
  } else {
    succeeds or (fails :ejected and disk.is_ejected())
  }

  slot = @find(disk, Key.of(on_desk(name))) else fail :not_found
  if not (1 <= new_name.size <= max_name_size) { fail :bad_name }
  if new_name == name { return }
  if @has(disk, on_desk(new_name)) { fail :name_taken }

  // The discarded letter goes first, so the rename is complete once the letter has its new name.
  if @find(disk, Key.of(in_wastebasket(name))) is some(draft) {
    // Two discarded letters can't share the name, and neither may be lost.
    if @has(disk, in_wastebasket(new_name)) { fail :name_taken }
    @retitle(edit disk, draft, in_wastebasket(name), in_wastebasket(new_name))
  }

  // Without this step, the proof takes a long search.
  prove is_titled(contents_on(disk, @layout), slot, on_desk(name))
  @retitle(edit disk, slot, on_desk(name), on_desk(new_name))
}

// Gives the letter in this slot a title that no other has, in one write.
fn Volume.retitle(edit self, edit disk: Disk, slot: Slot, from: Title, to: Title) fails Problem {
  spec earlier = state_on(old disk, old @layout)

  proved require @is_mounted_on(disk), 1 <= to.name.size <= max_name_size, is_utf8(to.name)
  proved require is_titled(earlier.contents, slot, from), earlier.look_up(to) is :missing
  claim never panics except [Disk.count_write]
  claim fails or disk.is_still_in(old disk)
  claim @survives(old self, old disk, disk)
  claim if to.place == from.place {
    state_on(disk, @layout).at_most_renames(earlier, from.name, to.name)
  }

  claim if succeeds {
    @is_mounted_on(disk)
      and has_moved(earlier, state_on(disk, @layout), from, to)
      and every other in 0..earlier.contents.size {
        other == slot or contents_on(disk, @layout)[other] == earlier.contents[other]
      }
  } else {
    fails :ejected and disk.is_ejected() and state_on(disk, @layout) == earlier
  }

  prove is_home_of(earlier.contents, slot, from) and @catalog.names.filed.get(slot) == from
  first = directory.load(disk, @layout, slot).first
  directory.retitle(edit disk, @layout, slot, to)
  proof move_is_whole(earlier, state_on(disk, @layout), slot, from, to, [])
  @catalog.retitle(Key.of(from), Key.of(to), slot, first)
}

// Whether what one title had is now under the other, and every other title has what it had.
spec fn has_moved(earlier: State, later: State, from: Title, to: Title) -> Bool {
  later.look_up(from) is :missing
    and later.look_up(to) == earlier.look_up(from)
    and every other: Title {
      other == from or other == to or later.look_up(other) == earlier.look_up(other)
    }
}
