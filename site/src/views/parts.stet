// Small pieces that several screens share.
import ../matching/colors { assign_hues }
import ../matching/comparison { Verdict }
import ../matching/profile { Profile }
import ../rules/records { Id }
import ../state/desk
import ../story/second_look { second_looks }

pub fn profile_of(mention: Id) -> Profile? { desk.profiles.get(desk.archive.people.of(mention)) }

live hues = assign_hues(desk.profiles)

// Someone who has no name has no hue of their own.
pub fn hue_of(person: Id) -> Int { @hues.get(person) else 20 }

pub view PersonName(person: Profile) {
  <span
    class="person"
    class.unresolved={desk.survey.is_unresolved(person)}
    style.--hue={hue_of(person.id)}
  >
    <span class="name">{person.name()}</span>
    " "
    <span class="dates">{person.dates()}</span>
  </span>
}

pub view VerdictBadge(verdict: Verdict) {
  <span
    class="badge verdict"
    class.success={verdict is :strong | :fair}
    class.warning={verdict is :weak | :mothers_first}
    class.danger={verdict is :listed_separately | :own_ancestor | :two_mothers}
  >
    {verdict.label}
  </span>
}

pub view SecondLook(person: Profile) {
  live warnings = second_looks(person, desk.profiles)

  if not @warnings.is_empty() {
    <p class="alert warning second-look">
      <span><strong>"Worth a second look. "</strong>{@warnings.join(" ")}</span>
    </p>
  }
}
