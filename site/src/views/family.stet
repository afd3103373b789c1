// A person between their parents and their children.
import ../matching/profile { Profile, Relation }
import ../state/desk
import ../state/place
import ./parts { PersonName }

pub view Family(person: Profile) {
  <div class="family">
    <div class="generation elders">
      <Relatives person={person} relations={[:father, :mother, :foster_parent]}/>
    </div>
    <div class="generation own">
      <div class="beside"><Relatives person={person} relations={[:sibling, :foster_sibling]}/></div>
      <div class="node self"><PersonName person={person}/></div>
      <div class="beside"><Relatives person={person} relations={[:spouse]}/></div>
    </div>
    <div class="generation younger">
      <Relatives person={person} relations={[:child, :foster_child]}/>
    </div>
  </div>
}

view Relatives(person: Profile, relations: [Relation]) {
  for relation in relations {
    for id in person.kin(relation) {
      relative = desk.profiles.get(id) else continue
      <button class="plain node" on.click={place.show_person(id)}>
        <small>{relation.word(relative.sex())}</small>
        " "
        <PersonName person={relative}/>
      </button>
    }
  }
}
