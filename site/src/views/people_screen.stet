// The individuals, side by side in time, and the life of the one who's chosen.
import ../matching/lifespan { scale_for }
import ../state/desk
import ../state/place
import ./life { Life }
import ./lifeline { Axis, Lifeline }
import ./parts { PersonName }

pub view PeopleScreen() {
  var search = ""

  live everyone = desk.survey.individuals().map(id => desk.profiles[id])
  live found = @everyone.filter(it => it.is_found_by(@search))
  live scale = scale_for(@everyone)

  if place.person is none {
    <div class="empty">
      <h2>"No individuals yet"</h2>
      <p>"Once a name is marked and resolved, that person's life story begins here."</p>
    </div>
  }

  person = place.person else return

  <div class="people">
    <nav class="roll" aria-label="Individuals">
      <input
        type="search"
        aria-label="Find a person"
        placeholder="Find a person…"
        value={edit @search}
      />
      if @scale is some(scale) { <div class="scale"><Axis scale={scale}/></div> }
      <div class="entries">
        for it in @found {
          <button
            class="plain entry"
            aria-label={it.title()}
            aria-current={if it.id == person.id { "true" }}
            on.click={place.show_person(it.id)}
          >
            <PersonName person={it}/>
            if @scale is some(scale) { <Lifeline person={it} scale={scale}/> }
          </button>
        }
      </div>
      if @found.is_empty() {
        <p class="muted">"No individual matches. They may be among the unresolved."</p>
      }
    </nav>
    <Life key={person.id} person={person}/>
  </div>
}
