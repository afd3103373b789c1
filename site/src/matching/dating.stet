// Works out the year that an age or a home counts as of. That's the year of its extract, but an
// account that's written after a death gives them as they were at the death.
import ../rules/records { Detail, Fact, Id, Records }

pub data DatedFact { mention: Id, detail: Detail, year: Int? }

// `facts` must have all the facts of each mention that it has any of.
pub fn date_facts(facts: [Fact], records: Records) -> List<DatedFact> {
  claim result.size == facts.size
  claim every at in 0..facts.size {
    result[at].mention == facts[at].mention and result[at].detail == facts[at].detail
  }

  // Nothing counts as of a year after its own mention's death, or after it was written.
  claim every dated in result {
    every fact in facts {
      if fact.mention == dated.mention and fact.detail is :died(death) {
        dated.year is some(year) and year <= death
      }
    }
  }

  claim every dated in result {
    if records.year_of(dated.mention) is some(written) {
      dated.year is some(year) and year <= written
    }
  }

  // Only a death on that same mention moves it from its extract's year.
  claim every dated in result {
    dated.year == records.year_of(dated.mention) or any fact in facts {
      fact.mention == dated.mention and fact.detail is :died(death) and dated.year == death
    }
  }

  var deaths = Map<Id, Int>()
  for fact in facts {
    if fact.detail is :died(year) {
      deaths[fact.mention] = min(year, deaths.get(fact.mention) else year)
    }
  }

  facts.map(fact => {
    written = records.year_of(fact.mention)
    year: Int? = if deaths.get(fact.mention) is some(death) {
      min(death, written else death)
    } else {
      written
    }

    DatedFact { mention: fact.mention, detail: fact.detail, year }
  })
}
