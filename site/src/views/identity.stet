// Asks whom a mention is of, and offers the people that it could be.
import widgets/combobox
import ../matching/comparison { compare }
import ../matching/lifespan { scale_for }
import ../matching/profile { Profile }
import ../reading/layout { mentions_in }
import ../reading/linking { antecedent }
import ../rules/records { Extract, Id, Mention }
import ../state/changes
import ../state/desk
import ../state/place
import ./lifeline { Axis, Lifeline }
import ./parts { PersonName, SecondLook, VerdictBadge, profile_of }

pub view Identity(extract: Extract, mention: Mention) {
  person = profile_of(mention.id) else return
  is_unresolved = desk.survey.is_unresolved(person)

  if not is_unresolved {
    <button
      class="plain choice known"
      aria-label="Read the life of {person.title()}"
      on.click={place.show_person(person.main.id)}
    >
      <PersonName person={person}/>
      <span class="more">"Life story →"</span>
    </button>
  }
  <SecondLook person={person}/>
  <section class="part">
    if not person.names.is_empty() {
      <Namesakes
        mention={mention}
        person={person}
        year={extract.year}
        is_unresolved={is_unresolved}
      />
    } else {
      <Referents extract={extract} mention={mention} person={person}/>
    }
    <Search mention={mention.id} person={person.id}/>
    if is_unresolved or mention.stands_alone {
      <label>
        <input
          type="checkbox"
          checked={mention.stands_alone}
          on.change={changes.attempt(it => it.set_stands_alone(mention.id, checked))}
        />
        "Count as a person of their own"
      </label>
    }
  </section>
}

const namesakes_at_first = 6

view Namesakes(mention: Mention, person: Profile, year: Int?, is_unresolved: Bool) {
  var shows_all = false

  live given: Text = person.name().cut(' ').0
  live namesakes = desk.survey.namesakes_of(person)
  live shown = if @shows_all {
    @namesakes
  } else {
    @namesakes[..min(@namesakes.size, namesakes_at_first)].list()
  }

  live scale = scale_for([person] + @shown.map(it => desk.profiles[it.other]))

  <h3>
    if is_unresolved { "Which {@given} is this?" } else { "Others called {@given}" }
  </h3>
  if @namesakes.is_empty() {
    <p class="muted">"Nobody else in the records has this name."</p>
  } else {
    <div class="choices">
      for comparison in @shown key comparison.other {
        other = desk.profiles.get(comparison.other) else continue
        <button
          class="plain choice"
          aria-label="Compare with {other.title()}"
          on.click={place.compare(mention.id, other.main.id)}
        >
          <PersonName person={other}/>
          <VerdictBadge verdict={comparison.verdict}/>
          if @scale is some(scale) { <Lifeline person={other} scale={scale} now={year}/> }
        </button>
      }
      if @scale is some(scale) { <div class="scale"><Axis scale={scale}/></div> }
    </div>
    if @shown.size < @namesakes.size {
      <button class="link" on.click={@shows_all = true}>"Show all {@namesakes.size}"</button>
    }
  }
}

// The others in this extract whom a pronoun or a description could stand for.
view Referents(extract: Extract, mention: Mention, person: Profile) {
  live mentions = mentions_in(desk.records, extract.id)
  live likeliest = antecedent(extract.text, @mentions, mention.span, mention.sex)
  live others = @mentions
    .filter(it => it.form != :pronoun and not desk.archive.people.are_one(it.id, mention.id))
    .filter(it => it.sex == mention.sex or it.sex == :unknown or mention.sex == :unknown)
    .sorted_by(it => it.id != @likeliest)

  fn refer_to(other: Mention) {
    // The dialog shows what's wrong, or asks for a reason.
    if not is_plain_reference(person, other) { return place.compare(other.id, mention.id) }
    changes.merge(other.id, mention.id, :stands_for(mention.label))
  }

  <h3>"Who is “{mention.label}”?"</h3>
  <div class="choices">
    for other in @others {
      candidate = profile_of(other.id) else continue
      <button
        class="plain choice"
        aria-label="It means {candidate.title()}"
        on.click={refer_to(other)}
      >
        <PersonName person={candidate}/>
        if other.id == @likeliest and mention.form == :pronoun {
          <span class="badge">"Likeliest"</span>
        }
      </button>
    }
  </div>
}

// Nothing speaks against reading it so.
fn is_plain_reference(person: Profile, other: Mention) -> Bool {
  candidate = profile_of(other.id) else return false
  verdict = compare(person, candidate, desk.profiles).verdict
  verdict.is_open and not verdict.is_refused()
}

view Search(mention: Id, person: Id) {
  var typed = ""

  live found = if @typed.is_blank() {
    []
  } else {
    desk.profiles.keys().filter(id => id != person and desk.profiles[id].is_found_by(@typed))
  }

  <combobox.Combobox
    aria-label="Compare with anyone"
    placeholder="Compare with anyone…"
    mode={:auto_highlight}
    text={@typed}
    options={@found[..min(@found.size, 50)]}
    on.input={@typed = value}
    on.pick={
      @typed = ""
      if desk.profiles.get(value) is some(other) { place.compare(mention, other.main.id) }
    }
  >
    view row(id) {
      if desk.profiles.get(id) is some(other) { <PersonName person={other}/> }
    }
  </combobox.Combobox>
}
