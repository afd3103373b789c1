// What's known of each person, drawn together from their mentions.
import ../reading/farms { place_key }
import ../reading/names { Name, given_names_in, read_name }
import ../reading/patronymics { parent_stems }
import ../reading/spellings { spelling_key }
import ../reading/words { find_words, words_at }
import ../rules/archive { Archive }
import ../rules/records { Detail, Id, Mention, Role, Sex }
import ./dating { date_facts }

// What a relative is to a person. The columns are the words for a man, a woman and either.
pub table Relation | man: Str                 | woman: Str              | either: Str {
  father           | "father"                 | "father"                | "father"
  mother           | "mother"                 | "mother"                | "mother"
  foster_parent    | "foster father"          | "foster mother"         | "foster parent"
  sibling          | "brother"                | "sister"                | "sibling"
  foster_sibling   | "foster or step brother" | "foster or step sister" | "foster or step sibling"
  spouse           | "husband"                | "wife"                  | "spouse"
  child            | "son"                    | "daughter"              | "child"
  foster_child     | "foster son"             | "foster daughter"       | "foster child"
}

pub fn Relation.word(self, sex: Sex) -> Str {
  match sex {
    :male => @man
    :female => @woman
    :unknown => @either
  }
}

pub fn Relation.is_fostering(self) -> Bool {
  self is :foster_parent | :foster_sibling | :foster_child
}

// What a tie's relative is to its subject, and what the subject is in return.
pub table relations_of(role: Role) -> (Relation, Relation) {
  :mother         => (:mother, :child)
  :father         => (:father, :child)
  :foster_parent  => (:foster_parent, :foster_child)
  :spouse         => (:spouse, :spouse)
  :sibling        => (:sibling, :sibling)
  :foster_sibling => (:foster_sibling, :foster_sibling)
}

pub data Relative { relation: Relation, person: Id }

// A year of birth that's worked out from an age isn't exact.
pub data Birth { year: Int, is_exact: Bool }

pub data Home { place: Text, place_key: Text, year: Int? }

// Someone whom the historian has decided is a different person.
pub data KeptFrom { person: Id, distinction: Id }

pub data Profile {
  key id: Id,
  // The mention that has the fullest name, by which the person is shown.
  main: Mention,
  mentions: List<Mention> = [],
  names: List<Name> = [],
  // What their children's surnames could be made from.
  stems: List<Text> = [],
  sexes: List<Sex> = [],
  births: List<Birth> = [],
  deaths: List<Int> = [],
  homes: List<Home> = [],
  // The years of the extracts that mention them, and the years in which they're living or married.
  years_mentioned: List<Int> = [],
  years_alive: List<Int> = [],
  years_married: List<Int> = [],
  relatives: List<Relative> = [],
  kept_from: List<KeptFrom> = [],
  // The extracts that list them in a household.
  households: List<Id> = [],
}

pub fn Profile.name(self) -> Text {
  if @main.form == :name { @main.label } else { "“{@main.label}”" }
}

// Each name that they're marked with, beginning with the one that they're shown by.
pub fn Profile.labels(self) -> List<Text> {
  Set.of(([@main] + @mentions).filter(it => it.form == :name).map(it => it.label)).keys()
}

// The name that one of their mentions stands for, in its own extract if there's one there. A
// decision about who is who hangs on that, so that it outlasts a change of mind about a pronoun.
pub fn Profile.name_for(self, mention: Id) -> Id {
  own = @mentions.first_where(it => it.id == mention) else panic("the mention is theirs")
  if own.form == :name or @main.form != :name { return mention }
  @mentions.first_where(it => it.form == :name and it.extract == own.extract)?.id else @main.id
}

pub fn Profile.sex(self) -> Sex {
  if @sexes.size == 1 { @sexes[0] } else { :unknown }
}

// A stated year is trusted over an age, and one slip among several ages is outvoted.
pub fn Profile.birth(self) -> Birth? {
  if @births.first_where(birth => birth.is_exact) is some(stated) { return stated }
  @births.sorted_by(birth => birth.year).get((@births.size - 1) / 2)
}

pub fn Profile.death(self) -> Int? { @deaths.min() }

pub fn Profile.kin(self, relation: Relation) -> List<Id> {
  @relatives.filter(it => it.relation == relation).map(it => it.person)
}

// Whether they're two rows of one household.
pub fn Profile.is_listed_with(self, other: Profile) -> Bool {
  @id != other.id and @households.any(it => other.households.has(it))
}

pub fn Profile.is_kept_from(self, other: Profile) -> Bool {
  @kept_from.any(it => it.person == other.id) or @is_listed_with(other)
}

pub fn Birth.text(self) -> Text {
  if @is_exact { "{@year}" } else { "c. {@year}" }
}

// The dates that tell someone from their namesakes.
pub fn Profile.dates(self) -> Text {
  match (@birth(), @death()) {
    (some(birth), some(death)) => "{birth.text()}–{death}"
    (some(birth), none) => "b. {birth.text()}"
    (none, some(death)) => "d. {death}"
    (none, none) => if @years_mentioned.min() is some(year) { "seen {year}" } else { "undated" }
  }
}

pub fn Profile.title(self) -> Text { "{@name()} ({@dates()})" }

pub fn Profile.is_called(self, word: Str) -> Bool { @names.any(name => name.has_word(word)) }

// Whether each word that was typed begins some word of their name or dates, however it's spelled,
// or else is another form of their name.
pub fn Profile.is_found_by(self, typed: Str) -> Bool {
  title = @title()
  own = find_words(title).map(word => search_key(words_at(title, word)))
  find_words(typed).all(span => {
    word = words_at(typed, span)
    key = search_key(word)
    own.any(it => it.starts_with(key)) or @is_called(word)
  })
}

fn search_key(word: Str) -> Text {
  if word.to_int() is none { spelling_key(word) } else { word }
}

pub type Profiles = Map<Id, Profile>

pub fn build_profiles(archive: Archive) -> Profiles { build_wanted(archive, _ => true) }

// The profiles of just these two people and their relatives, which is much quicker.
pub fn profiles_around(archive: Archive, one: Id, other: Id) -> Profiles {
  var wanted = Set.of([one, other])
  for tie in archive.records.ties {
    (relative, subject) = (archive.people.of(tie.relative), archive.people.of(tie.subject))
    if subject == one or subject == other { wanted.add(relative) }
    if relative == one or relative == other { wanted.add(subject) }
  }

  build_wanted(archive, id => wanted.has(id))
}

fn build_wanted(archive: Archive, is_wanted: fn(Id) -> Bool) -> Profiles {
  // The stems are slow to work out, and a few names serve for everyone.
  var profiles = Profiles(), stems = Map<Text, List<Text>>()
  (records, people) = (archive.records, archive.people)
  for mention in records.mentions {
    id = people.of(mention.id)
    if not is_wanted(id) { continue }
    edit profile = profiles.get_or_insert(id, Profile { id, main: mention })
    profile.add_mention(mention, records.year_of(mention.id))
    if mention.form != :name { continue }
    for given in given_names_in(mention.label) {
      if not stems.has(given) { stems[given] = parent_stems(given) }
      for stem in stems[given] { add_once(edit profile.stems, stem) }
    }
  }

  for fact in date_facts(records.facts.filter(it => is_wanted(people.of(it.mention))), records) {
    profiles[people.of(fact.mention)].add_detail(fact.detail, fact.year)
  }

  for tie in records.ties {
    (relative, subject) = (people.of(tie.relative), people.of(tie.subject))
    (relation, inverse) = relations_of(tie.role)
    married = if tie.role == :spouse { records.year_of(tie.subject) } else { none }
    if is_wanted(subject) { profiles[subject].add_relative(relation, relative, married) }
    if is_wanted(relative) {
      profiles[relative].add_relative(inverse, subject, married)
      if tie.role == :mother { add_once(edit profiles[relative].sexes, Sex.female) }
      if tie.role == :father { add_once(edit profiles[relative].sexes, Sex.male) }
    }
  }

  for pair in records.distinctions {
    (first, second) = (people.of(pair.first), people.of(pair.second))
    for (id, person) in [(first, second), (second, first)] {
      if is_wanted(id) {
        profiles[id].kept_from.push(KeptFrom { person, distinction: pair.id })
      }
    }
  }

  for listing in records.listings {
    id = people.of(listing.mention)
    if is_wanted(id) { profiles[id].households.push(listing.extract) }
  }

  profiles
}

fn Profile.add_mention(edit self, mention: Mention, year: Int?) {
  @mentions.push(mention)
  if fullness(mention) > fullness(@main) { @main = mention }
  if mention.form == :name { add_once(edit @names, read_name(mention.label)) }
  if mention.sex != :unknown { add_once(edit @sexes, mention.sex) }
  if year is some(known) { add_once(edit @years_mentioned, known) }
}

fn Profile.add_relative(edit self, relation: Relation, person: Id, married: Int?) {
  add_once(edit @relatives, Relative { relation, person })
  if married is some(year) { @years_married.push(year) }
}

fn fullness(mention: Mention) -> Int {
  match mention.form {
    :pronoun => 0
    :description => 1
    :name => 2 + mention.label.bytes.count(byte => byte == ' ')
  }
}

fn Profile.add_detail(edit self, detail: Detail, year: Int?) {
  match detail {
    :born(born) => @births.push(Birth { year: born, is_exact: true })
    :died(died) => add_once(edit @deaths, died)
    :aged(age) => if year is some(then) {
      @births.push(Birth { year: then - age, is_exact: false })
      @years_alive.push(then)
    }
    :lived_at(place) => {
      @homes.push(Home { place, place_key: place_key(place), year })
      if year is some(then) { @years_alive.push(then) }
    }
    :noted(_) => {}
  }
}

pub fn add_once<T: Equal + Copy>(edit list: List<T>, item: T) {
  from item

  if not list.has(item) { list.push(item) }
}
