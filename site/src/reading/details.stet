// Reads what the historian types about a mention, and offers what she's likely to type.
import unicode
import ../rules/records { Age, Detail, Extract, Mention, Records, Year }
import ./words { find_words, words_at }

pub table Topic | label: Str | hint: Str {
  age           | "Age"      | "Give an age from 0 to 120."
  home          | "Lives at" | "Give a farm's name."
  birth         | "Born in"  | "Give a year from 800 to 2200."
  death         | "Died in"  | "Give a year from 800 to 2200."
  note          | "Other"    | "Say it in a few words."
}

pub fn read_detail(topic: Topic, typed: Str) -> Detail? {
  text = unicode.trim(typed)
  if text.is_empty() { return none }
  match topic {
    :age => :aged(try Age.of(try text.to_int()))
    :birth => :born(try Year.of(try text.to_int()))
    :death => :died(try Year.of(try text.to_int()))
    :home => :lived_at(text)
    :note => :noted(text)
  }
}

pub fn likely_entry(topic: Topic, mention: Mention, extract: Extract, records: Records) -> Text {
  match topic {
    :age if records.facts.any(it => it.mention == mention.id and it.detail is :aged(_)) => ""
    :age => age_after(mention, extract) else ""
    :birth | :death => if extract.year is some(year) { "{year}" } else { "" }
    :home => last_home(records) else ""
    :note => ""
  }
}

// A census gives the age within a few words of the name, on the same line.
fn age_after(mention: Mention, extract: Extract) -> Text? {
  line = extract.text[mention.span.end..].cut('\n').0
  for at, word in find_words(line) {
    if at == 4 { break }
    if read_detail(:age, words_at(line, word)) is some(:aged(age)) { return "{age}" }
  }

  none
}

fn last_home(records: Records) -> Text? {
  for fact in reverse records.facts {
    if fact.detail is :lived_at(place) { return place }
  }

  none
}

expect read_detail(:age, " 0 ") == Detail.aged(0)
expect read_detail(:age, "121") is none
expect read_detail(:death, "84") is none
expect read_detail(:note, " ") is none
