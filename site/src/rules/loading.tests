import ../sample/sample { sample_records }
import ./records { Listing }

fn reads_after(change: fn(edit Records)) -> Bool {
  var records = sample_records
  change(edit records)
  read_records(json.encode(records)) is not none
}

expect read_records(json.encode(sample_records)) == sample_records
expect read_records(json.encode(Records {})) == Records {}
expect read_records("Jón") is none
expect read_records(`{"recipes": []}`) is none

test "damaged records aren't read" {
  expect not reads_after(it => it.extracts.truncate(2))
  expect not reads_after(it => it.mentions.swap(0, 1))
  expect not reads_after(it => it.next_id = 3)
  expect not reads_after(it => it.mentions[0].span.end = 9999)
  expect not reads_after(it => it.ties[0].relative = 9999)
  expect not reads_after(it => it.facts[0].mention = 9999)
  expect not reads_after(it => it.mergers[0].second = 9999)
  expect not reads_after(it => it.mergers[0].grounds.clear())

  // This is the middle of the ó in "At Hóll".
  expect not reads_after(it => it.mentions[0].span.start = 5)
}

// A woman is a father here, and a foster sister a sibling.
const earlier_work = """
  \{"extracts":[\{"id":1,"source":"Deed","year":1800,"text":"Ari, son of Helga\\nUna, his foster sister"}],
  "mentions":[
  \{"id":2,"extract":1,"span":\{"start":0,"end":3},"form":"name","label":"Ari","sex":"male","stands_alone":false},
  \{"id":3,"extract":1,"span":\{"start":12,"end":17},"form":"name","label":"Helga","sex":"female","stands_alone":false},
  \{"id":4,"extract":1,"span":\{"start":18,"end":21},"form":"name","label":"Una","sex":"female","stands_alone":false}],
  "ties":[
  \{"id":5,"relative":3,"role":"father","subject":2,"phrase":\{"start":5,"end":11}},
  \{"id":6,"relative":4,"role":"sibling","subject":2,"phrase":\{"start":23,"end":40}}],
  "facts":[],"mergers":[],"distinctions":[],"next_id":7}
  """

test "work that was saved earlier opens with every tie as it was" {
  records = read_records(earlier_work) else panic("it opens")
  expect records.ties.map(it => (it.relative, it.role.name, it.subject))
    == [(3, "father", 2), (4, "sibling", 2)]
  expect json.encode(records)
    == earlier_work.replace("\n", "").replace(`"next_id"`, `"listings":[],"next_id"`)
}

test "a household is read back, unless it's damaged or lists someone twice" {
  // These are Jón Einarsson, the "his" that stands for him, and his wife.
  [jon, his, gudrun, ..] = sample_records.mentions.map(it => Listing { mention: it.id, extract: 1 })
    else panic("the sample has them")
  expect reads_after(it => it.listings = [jon, gudrun])
  expect not reads_after(it => it.listings = [jon, his])
  expect not reads_after(it => it.listings = [jon, Listing { ..his, extract: 2 }])
  expect not reads_after(it => it.listings = [jon, jon])
  expect not reads_after(it => it.listings = [Listing { ..jon, mention: 1 }])
}
