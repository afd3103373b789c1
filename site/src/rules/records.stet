// Everything that the historian has pasted, marked and decided, as it's saved.
//
// There's no record of a person here. Every statement belongs to a mention, and a person is just
// the mentions that mergers connect, so a merger has nothing to move and a split nothing to lose.
import json { Json }

// All kinds of record draw on one counter, so an id of the wrong kind finds nothing.
pub type Id = Int

pub type Year = Int where 800 <= it <= 2200, "Give a year from 800 to 2200."
pub type Age = Int where 0 <= it <= 120, "Give an age from 0 to 120."

// A stretch of an extract's text, in bytes.
pub data Span is Json { start: Size, end: Size }

pub fn Span.overlaps(self, other: Span) -> Bool { @start < other.end and other.start < @end }

pub fn Span.covers(self, other: Span) -> Bool { @start <= other.start and other.end <= @end }

pub data Extract is Json { key id: Id, source: Text, year: Year?, text: Text }

pub type Sex = unknown | male | female
pub Sex is Json

// A description stands for someone without naming them, as "the widow" does.
pub type Form = name | pronoun | description
pub Form is Json

pub data Mention is Json {
  key id: Id,
  extract: Id,
  span: Span,
  form: Form,
  // A name in the nominative, however the text inflects it. Other forms keep their own words.
  label: Text,
  sex: Sex,
  // The historian has decided that this is a person of their own.
  stands_alone: Bool = false,
}

pub type Role = mother | father | foster_parent | spouse | sibling | foster_sibling
pub Role is Json

// The words at `phrase` say that `relative` is the `role` of `subject`. All are in one extract.
pub data Tie is Json { key id: Id, relative: Id, role: Role, subject: Id, phrase: Span }

pub type Detail = born(Year) | aged(Age) | lived_at(Text) | died(Year) | noted(Text)
pub Detail is Json

pub data Fact is Json { key id: Id, mention: Id, detail: Detail }

// What a merger may rest on. A shared name is deliberately not among the cases.
pub type Basis = family | dates | place | wording | judgment
pub Basis is Json

pub data Ground is Json { basis: Basis, text: Text }

// Two mentions are of one person.
pub data Merger is Json { key id: Id, first: Id, second: Id, grounds: List<Ground> }

pub fn Merger.touches(self, mention: Id) -> Bool { @first == mention or @second == mention }

// Two mentions are of different people.
pub data Distinction is Json { key id: Id, first: Id, second: Id }

// A mention is a row of the household that its extract lists.
pub data Listing is Json { key mention: Id, extract: Id }

// Each list is in the order of its ids.
pub data Records is Json {
  extracts: List<Extract> = [],
  mentions: List<Mention> = [],
  ties: List<Tie> = [],
  facts: List<Fact> = [],
  mergers: List<Merger> = [],
  distinctions: List<Distinction> = [],
  listings: List<Listing> = [],
  next_id: Id = 1,
}

spec fn is_rising(ids: [Id]) -> Bool {
  every later in 0..ids.size {
    every earlier in 0..later { ids[earlier] < ids[later] }
  }
}

pub fn Records.extract(self, id: Id) -> read Extract? {
  claim if result is some(it) { it.id == id and @extracts.has(it) }
  claim if is_rising(@extracts.map(it => it.id)) {
    (result is none) == every it in @extracts { it.id != id }
  }

  found = try @extracts.get(@extracts.partition_point(extract => extract.id < id))
  if found.id == id { found } else { none }
}

pub fn Records.mention(self, id: Id) -> read Mention? {
  claim if result is some(it) { it.id == id and @mentions.has(it) }
  claim if is_rising(@mentions.map(it => it.id)) {
    (result is none) == every it in @mentions { it.id != id }
  }

  found = try @mentions.get(@mentions.partition_point(mention => mention.id < id))
  if found.id == id { found } else { none }
}

pub fn Records.extract_id_of(self, mention: Id) -> Id? { @mention(mention)?.extract }

pub fn Records.extract_of(self, mention: Id) -> read Extract? {
  @extract(try @extract_id_of(mention))
}

// The year of the extract that a mention is in.
pub fn Records.year_of(self, mention: Id) -> Year? { @extract_of(mention)?.year }

pub fn Records.ties_in(self, extract: Id) -> List<Tie> {
  @ties.filter(tie => @extract_id_of(tie.subject) == extract)
}

pub fn Records.is_household(self, extract: Id) -> Bool {
  @listings.any(it => it.extract == extract)
}

// The mentions that an extract lists as a household.
pub fn Records.listed_in(self, extract: Id) -> List<Id> {
  @listings.filter(it => it.extract == extract).map(it => it.mention)
}

pub fn Extract.citation(self) -> Text {
  if @year is some(year) { "{@source}, {year}" } else { @source }
}

// A key that sorts extracts by date, with the undated ones last.
pub fn Extract.order(self) -> (Int, Id) { (@year else Int.max_value(), @id) }
