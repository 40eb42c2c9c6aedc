// Reading and listing letters, on the desk or in the wastebasket.
part of volume

pub fn Volume.read(self, disk: Disk, title: Title) -> List<u8> fails Problem {
  proved require @is_mounted_on(disk)
  claim never panics
  claim match state_on(disk, @layout).look_up(title) {
    :whole(whole) => succeeds and result == whole
    :damaged(_) => fails :damaged
    :missing => fails :not_found
    :tangled => false
  }

  entry = @entry_of(disk, title)
  text = texts.load(disk, @layout, entry)
  @prefetch_free(disk, :read_checks_text)
  if text.size != entry.size or crc.crc32(0, text) != entry.checksum { fail :damaged }
  text
}

// Returns none where `read` would fail.
fn Volume.whole_text(self, disk: Disk, title: Title) -> List<u8>? {
  proved require @is_mounted_on(disk)
  claim never panics
  claim match state_on(disk, @layout).look_up(title) {
    :whole(whole) => result is some(text) and text == whole
    :damaged(_) | :missing => result is none
    :tangled => false
  }

  some(@read(disk, title)) catch _ { none }
}

inline fn Volume.reads(self, disk: Disk, title: Title) -> Bool {
  @whole_text(disk, title) is not none
}

pub fn Volume.salvage(self, disk: Disk, title: Title) -> List<u8> fails Problem {
  proved require @is_mounted_on(disk)
  claim never panics
  claim match state_on(disk, @layout).look_up(title) {
    :whole(text) | :damaged(text) => succeeds and result == text
    :missing => fails :not_found
    :tangled => false
  }

  texts.load(disk, @layout, @entry_of(disk, title))
}

// The text's start is fetched at the same time as the entry.
fn Volume.entry_of(self, disk: Disk, title: Title) -> Entry fails Problem {
  spec state = state_on(disk, @layout)

  proved require @is_mounted_on(disk)
  claim never panics
  claim if slot_titled(state.contents, title) is some(slot) {
    succeeds
      and entry_at(state.contents, slot) == result
      and state.has_own_chain(slot)
      and is_path(state.links, result.first, chain_from(state.links, result.first))
  } else {
    fails :not_found
  }

  key = Key.of(title)
  @catalog.names.prefetch(key)
  @prefetch_free(disk, :read_starts)
  if @catalog.names.guess(@layout, key) is some((slot, first)) {
    directory.prefetch(disk, @layout, slot)
    texts.prefetch_start(disk, @layout, first)
  }

  directory.load(disk, @layout, @catalog.names.find(disk, @layout, key) else fail :not_found)
}

pub fn Volume.list(self, disk: Disk, place: Place) -> List<Listing> {
  proved require @knows(disk)
  claim never panics
  claim lists_letters(result, contents_on(disk, @layout), place)

  proof index_has_every_title(@catalog.names.filed, contents_on(disk, @layout))
  proof catalog.order_has_every_letter(@catalog)
  @catalog.with_sorted(disk, @layout, slots => listings_of(disk, @layout, slots, place))
}
