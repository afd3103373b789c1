// An account that's written after a death says what a record from the year of that death would.
import ../matching/comparison { compare }
import ../matching/lifespan { lifespan }
import ../matching/profile { build_profiles }
import ../reading/words { find_words, words_at }
import ../rules/archive { Archive }
import ../rules/fixtures { hunch }
import ../rules/records { Detail, Id, Year }
import ../sample/people_fixtures { add_person }
import ../sample/scribe { Scribe }
import ./second_look { second_looks }
import ./story { story_of }

table When | year: Year {
  early    | 1760
  middle   | 1784
  next     | 1785
  late     | 1850
}

type Stated = young | old | at_holl | at_nes | born(When) | died(When)
type Told = List<Stated> where it.size <= 5

// An extract, with what it says at each mention of Jón.
data Account { written: When?, mentions: List<Told> } where mentions.size <= 3
type Accounts = List<Account> where it.size <= 3

fn details_of(told: [Stated]) -> List<Detail> {
  Set.of(told).keys().map(it => match it {
    :young => Detail.aged(20)
    :old => Detail.aged(62)
    :at_holl => Detail.lived_at("Hóll")
    :at_nes => Detail.lived_at("Nes")
    :born(when) => Detail.born(when.year)
    :died(when) => Detail.died(when.year)
  })
}

// Each mention gets an extract to itself, from the year that its age and home count as of.
fn as_written_then(accounts: [Account]) -> List<Account> {
  var moved = List<Account>()
  for account in accounts {
    for told in account.mentions {
      var written = account.written
      if told.any(it => it is :young | :old | :at_holl | :at_nes) {
        for it in told {
          if it is :died(death) and (written?.year else 9999) > death.year { written = death }
        }
      }

      moved.push(Account { written, mentions: [told] })
    }
  }

  moved
}

// All that the page says of Jón's time and place, and of a namesake's chance of being him.
fn findings(accounts: [Account], namesake: (When, Told)) -> List<Text> {
  var scribe = Scribe {}
  other = add_person(edit scribe, "Jón", namesake.0.year, details_of(namesake.1))
  scribe.paste("A loose leaf", none, "Jón")
  id = scribe.mark("Jón")
  for account in accounts {
    scribe.paste("Annal", account.written?.year, "Jón Jón Jón")
    for told in account.mentions {
      scribe.archive.merge(id, scribe.mark("Jón", details_of(told)), hunch)
    }
  }

  profiles = build_profiles(scribe.archive)
  jon = profiles[id]
  comparison = compare(jon, profiles[other], profiles)
  summary = story_of(jon, scribe.archive, profiles).summary
  [jon.dates(), "{lifespan(jon)?.first else 0} to {lifespan(jon)?.last else 0}"]
    + comparison.clues.map(it => it.ground(profiles).text)
    + comparison.doubts.map(it => it.text(profiles))
    + second_looks(jon, profiles)
    + summary.map(it => years_and_farms(it.text)).sorted()
}

// The rest of a clause's words depend on the order of the sources.
fn years_and_farms(clause: Str) -> Text {
  find_words(clause)
    .map(word => Text(words_at(clause, word)))
    .filter(word => word is "about" | "Hóll" | "Nes" or word.to_int() is not none)
    .join(" ")
}

test "a mention's age and home count as of its own earliest death, in everything that's shown" (
  accounts: Accounts,
  namesake: (When, Told),
) {
  expect findings(accounts, namesake) == findings(as_written_then(accounts), namesake)
}

test "one mention's age and home never put a birth or a life after its death" (
  written: When?,
  told: Told,
) {
  var scribe = Scribe {}
  scribe.paste("Annal", written?.year, "Jón")
  id = scribe.mark("Jón", details_of(told.filter(it => it is not :born(_))))
  jon = build_profiles(scribe.archive)[id]
  died = jon.death() else return
  expect jon.births.all(it => it.year <= died) and jon.years_alive.all(it => it <= died)
}
