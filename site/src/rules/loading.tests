import ../sample/sample { sample_records }

fn reads_after(change: fn(edit Records)) -> Bool {
  var records = sample_records
  change(edit records)
  read_records(json.encode(records)) is not none
}

expect read_records(json.encode(sample_records)) == sample_records
expect read_records(json.encode(Records {})) == Records {}
expect read_records("Jón") is none
expect read_records(`{"recipes": []}`) is none

test "damaged records aren't read" {
  expect not reads_after(it => it.extracts.truncate(2))
  expect not reads_after(it => it.mentions.swap(0, 1))
  expect not reads_after(it => it.next_id = 3)
  expect not reads_after(it => it.mentions[0].span.end = 9999)
  expect not reads_after(it => it.ties[0].relative = 9999)
  expect not reads_after(it => it.facts[0].mention = 9999)
  expect not reads_after(it => it.mergers[0].second = 9999)
  expect not reads_after(it => it.mergers[0].grounds.clear())

  // This is the middle of the ó in "At Hóll".
  expect not reads_after(it => it.mentions[0].span.start = 5)
}
