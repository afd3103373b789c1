// Reads records that were saved, and might have been damaged or edited by hand.
import json
import ./archive { Archive }
import ./records { Id, Records, Span }

pub fn read_records(text: Str) -> Records? {
  // Every field has a default, so any other JSON object would read as an empty archive.
  records = json.decode_strict<Records>(text) catch _ { return none }
  if not is_whole(records) or Archive.open(records) is none { return none }
  records
}

// The ids are in order, and everything that's referred to is there.
pub fn is_whole(records: Records) -> Bool {
  ids = [
    records.extracts.map(it => it.id),
    records.mentions.map(it => it.id),
    records.ties.map(it => it.id),
    records.facts.map(it => it.id),
    records.mergers.map(it => it.id),
    records.distinctions.map(it => it.id),
    records.listings.map(it => it.mention),
  ]
  ids.all(list => are_in_order(list, records.next_id))
    and records.mentions.all(it => is_in_extract(records, it.extract, it.span))
    and records.ties.all(tie => {
      extract = records.extract_id_of(tie.subject) else return false
      records.extract_id_of(tie.relative) == extract and is_in_extract(records, extract, tie.phrase)
    })
    and records.facts.all(it => records.mention(it.mention) is not none)
    and records.mergers.all(it => has_both(records, it.first, it.second))
    and records.distinctions.all(it => has_both(records, it.first, it.second))
    and records.listings.all(it => records.extract_id_of(it.mention) == it.extract)
}

// No real archive comes near this, and it leaves the counter room to go on.
const highest_id = 1 << 40

fn are_in_order(ids: [Id], next_id: Id) -> Bool {
  var last = 0
  for id in ids {
    if id <= last { return false }
    last = id
  }

  last < next_id <= highest_id
}

fn has_both(records: Records, first: Id, second: Id) -> Bool {
  records.mention(first) is not none and records.mention(second) is not none
}

fn is_in_extract(records: Records, id: Id, span: Span) -> Bool {
  extract = records.extract(id) else return false
  span.start < span.end <= extract.text.size
    and extract.text.is_boundary(span.start)
    and extract.text.is_boundary(span.end)
}
