// Tests who is who against the households, each of which lists a person only once.
import ./people { People, is_within }
import ./records { Id, Listing }

// Two rows of one household are one person.
pub spec fn is_listed_twice(one: Listing, other: Listing, people: People) -> Bool {
  one.extract == other.extract
    and one.mention != other.mention
    and people.are_one(one.mention, other.mention)
}

pub spec fn is_each_listed_once(listings: [Listing], people: People) -> Bool {
  every one in listings {
    every other in listings { not is_listed_twice(one, other, people) }
  }
}

// Taking people apart can't make two rows one person.
pub proof fn parting_lists_nobody_twice(listings: [Listing], apart: People, people: People) {
  require is_each_listed_once(listings, people) and is_within(apart, people)
  claim is_each_listed_once(listings, apart)
}

// Two rows of a household, which can't be one person.
pub data TwoRows { one: Listing, other: Listing }

// They're really listed, and would really be one person.
pub spec fn are_rows_shown(rows: TwoRows, listings: [Listing], people: People) -> Bool {
  listings.has(rows.one)
    and listings.has(rows.other)
    and is_listed_twice(rows.one, rows.other, people)
}

pub fn find_listed_twice(listings: [Listing], people: People) -> TwoRows? {
  claim (result is none) == is_each_listed_once(listings, people)
  claim if result is some(rows) { are_rows_shown(rows, listings, people) }

  var first_rows = Map<(Id, Id), Listing>()
  for at, listing in listings {
    invariant every key, known in first_rows {
      listings.has(known) and key == (known.extract, people.of(known.mention))
    }

    invariant every seen in listings[..at] {
      first_rows.get((seen.extract, people.of(seen.mention)))?.mention == seen.mention
    }

    first = first_rows.get_or_insert((listing.extract, people.of(listing.mention)), listing)
    if first.mention != listing.mention { return TwoRows { one: first, other: listing } }
  }

  none
}
