import ../sample/scribe { Scribe }
import ./fixtures { add_pair, hunch }
import ./loading { is_whole }

const census = "Jón\nUna, his wife\nAri, her son"

fn member(name: Str, sex: Sex, age: Age? = none) -> Member {
  start = census.find_bytes(name) else panic("the census has that name")
  Member { name: Span { start, end: start + name.size }, label: name, sex, age }
}

fn bond(relative: Size, role: Role, subject: Size) -> Bond {
  Bond { relative, role, subject, phrase: Span { start: 10, end: 18 } }
}

const family = Household {
  extract: 1,
  farm: "Hóll",
  members: [member("Jón", :male, 40), member("Una", :female), member("Ari", :male, 5)],
  bonds: [bond(1, :spouse, 0), bond(1, :mother, 2)],
}

fn paste_census() -> Scribe {
  var scribe = Scribe {}
  scribe.paste("Census", 1801, census)
  scribe
}

fn details(archive: Archive, mention: Id) -> List<Detail> {
  archive.facts_of(archive.people.of(mention)).map(it => it.detail)
}

test "saving marks each name with its age, home and ties, and saving again changes nothing" {
  var archive = paste_census().archive
  ids = save_household(edit archive, family)
  expect archive.records.mentions.map(it => (it.label[..], it.sex.name))
    == [("Jón", "male"), ("Una", "female"), ("Ari", "male")]
  expect details(archive, ids[0]) == [Detail.aged(40), Detail.lived_at("Hóll")]
  expect details(archive, ids[1]) == [Detail.lived_at("Hóll")]
  expect archive.records.ties.map(it => (it.relative, it.role.name, it.subject))
    == [(ids[1], "spouse", ids[0]), (ids[1], "mother", ids[2])]
  expect archive.records.listed_in(1) == ids and is_whole(archive.records)

  saved = copy archive.records
  save_household(edit archive, family)
  expect archive.records == saved
}

test "what's marked on a pronoun isn't repeated, but what another extract says is no bar" {
  var scribe = paste_census()
  (jon, una) = (scribe.mark("Jón"), scribe.mark("Una"))
  his = scribe.refer("his", jon)
  scribe.archive.add_fact(his, :aged(41))
  scribe.archive.add_fact(una, :lived_at("Nes"))
  scribe.link("his wife", his, :husband, una)
  ari = scribe.mark("Ari")
  scribe.paste("Deed", 1805, "Una, Ari")
  (later_una, later_ari) = (scribe.mark("Una"), scribe.mark("Ari", [:aged(9)]))
  scribe.link("Una", later_una, :mother, later_ari)
  scribe.archive.merge(una, later_una, hunch)
  scribe.archive.merge(ari, later_ari, hunch)

  expect save_household(edit scribe.archive, family) == [jon, una, ari]
  expect details(scribe.archive, jon) == [Detail.aged(41), Detail.lived_at("Hóll")]
  expect details(scribe.archive, una) == [Detail.lived_at("Nes")]
  expect details(scribe.archive, ari) == [Detail.aged(9), Detail.aged(5), Detail.lived_at("Hóll")]
  expect scribe.archive.records.ties_in(1).map(it => (it.relative, it.role.name, it.subject))
    == [(his, "spouse", una), (una, "mother", ari)]
}

test "two rows that state one tie save it once" {
  var archive = paste_census().archive
  save_household(edit archive, Household {
    ..family,
    bonds: [bond(1, :spouse, 0), bond(0, :spouse, 1)],
  })

  expect archive.records.ties.size == 1
}

test "ties that are only wrong together are refused, and nothing is saved" {
  var archive = paste_census().archive
  looped = Household { ..family, bonds: [bond(0, :father, 2), bond(2, :father, 0)] }
  expect save_household(edit archive, looped) fails Refusal.clash(_)
  expect archive.records == paste_census().archive.records
}

type Few = Int where 0 <= it < 3

test "whatever the ties, a household is saved whole or not at all" (
  bonds: List<(Few, Role, Few)>,
  merged: Few?,
) {
  var scribe = paste_census()
  marked = ["Jón", "Una"].map(name => scribe.mark(name))
  (_, son) = add_pair(edit scribe.archive, "Helga", :mother, "Jón")
  if merged is some(at) {
    scribe.archive.merge(marked[0], (marked + [son])[at], hunch) catch _ {}
  }

  was = copy scribe.archive.records
  drawn = Household {
    ..family,
    bonds: bonds.filter(it => it.0 != it.2).map(it => bond(it.0, it.1, it.2)),
  }

  ids = save_household(edit scribe.archive, drawn) catch refusal {
    expect refusal is :clash(_) | :listed_separately(_)
    expect scribe.archive.records == was
    return
  }

  now = scribe.archive.records
  expect is_whole(now) and now.mergers == was.mergers and now.listed_in(1) == ids
  added = now.ties_in(1).map(it => unordered(it.relative, it.role, it.subject))
  expect added
    == Set.of(drawn.bonds.map(it => unordered(ids[it.relative], it.role, ids[it.subject]))).keys()
}

fn unordered(relative: Id, role: Role, subject: Id) -> (Id, Role, Id) {
  if role is :father | :mother | :foster_parent { return (relative, role, subject) }
  (min(relative, subject), role, max(relative, subject))
}
