// What a list of letters says of each, whether it's a drive's list or a mount's report.
import ./directory {
  Contents, Damage, Entry, Place, contents_on, covers_damage, entry_at, has_letter,
}
import ./disk { Disk }
import ./layout { Layout, Slot }

// A letter's name, its size in bytes when it was saved, and any damage that a mount has found.
pub data Listing { name: Text, size: Size, damage: Damage? = none }

// Lists the letters in these slots that are in this place, in the slots' order.
pub inline fn listings_of(
  disk: Disk,
  layout: Layout,
  slots: [Slot],
  place: Place,
) -> List<Listing> {
  spec contents = contents_on(disk, layout)

  proved require layout.fits(disk), every slot in slots { has_letter(contents, slot) }
  claim every listing in result {
    any slot in slots { describes(listing, contents[slot], place) }
  }

  claim every slot in slots { is_listed(result, contents[slot], place) }

  var listings = List<Listing>()
  listings.reserve_exact(slots.size)
  for slot in slots {
    entry = directory.load(disk, layout, slot)
    if entry.title.place == place { listings.push(listing_of(entry)) }
  }

  listings
}

// Lists the marked letters on the desk, by name. These slots have to include all of them.
pub fn list_damaged(disk: Disk, layout: Layout, slots: [Slot]) -> List<Listing> {
  spec contents = contents_on(disk, layout)

  proved require layout.fits(disk), covers_damage(slots, contents)
  claim lists_damaged(result, contents)

  var listings = List<Listing>()
  for at, slot in slots {
    invariant every done in 0..at {
      entry_at(contents, slots[done])?.damage is none
        or is_listed(listings, contents[slots[done]], :desk)
    }

    entry = directory.load(disk, layout, slot)
    if entry.damage is not none and entry.title.place == :desk { listings.push(listing_of(entry)) }
  }

  listings.sort_by(listing => listing.name[..])
  listings
}

fn listing_of(entry: Entry) -> Listing {
  claim describes(result, :letter(entry), entry.title.place)

  name = entry.title.name.utf8() else panic("a name is checked before it's filed")
  Listing { name, size: entry.size, damage: entry.damage }
}

// The claims about lists are written in these terms.

pub spec fn describes(listing: Listing, contents: Contents, place: Place) -> Bool {
  contents is :letter(entry)
    and entry.title.place == place
    and listing.name == entry.title.name
    and listing.size == entry.size
    and listing.damage == entry.damage
}

// Whether the slot's letter is listed, if it has one in this place.
spec fn is_listed(listings: [Listing], contents: Contents, place: Place) -> Bool {
  if contents is :letter(entry) and entry.title.place == place {
    any listing in listings { describes(listing, contents, place) }
  }
}

// Whether each letter in this place is listed, and nothing else is.
pub spec fn lists_letters(listings: [Listing], contents: [Contents], place: Place) -> Bool {
  (every listing in listings {
    any each in contents { describes(listing, each, place) }
  }) and every each in contents { is_listed(listings, each, place) }
}

// Whether each letter on the desk that has a note of damage is listed, and nothing else is.
pub spec fn lists_damaged(listings: [Listing], contents: [Contents]) -> Bool {
  opaque
  (every listing in listings {
    listing.damage is not none and any each in contents { describes(listing, each, :desk) }
  })
    and every slot, each in contents {
      entry_at(contents, slot)?.damage is none or is_listed(listings, each, :desk)
    }
}
