// A life as a line through the years, with a dot for each record.
import ../matching/lifespan { Years, lifespan }
import ../matching/profile { Profile }
import ./parts { hue_of }

// `now` is a year to hold the life up against.
pub view Lifeline(person: Profile, scale: Years, now: Int? = none) {
  <span class="lifeline" aria-hidden="true" style.--hue={hue_of(person.id)}>
    if lifespan(person) is some(span) {
      <span
        class="life"
        class.ended={person.death() is not none}
        style.left="{scale.place(span.first).round_to(1)}%"
        style.right="{(100.0 - scale.place(span.last)).round_to(1)}%"
      ></span>
    }
    if now is some(year) {
      <span class="now" style.left="{scale.place(year).round_to(1)}%"></span>
    }
    for year in person.years_mentioned {
      <span class="dot" title="{year}" style.left="{scale.place(year).round_to(1)}%"></span>
    }
  </span>
}

pub view Axis(scale: Years) {
  <span class="axis" aria-hidden="true">
    <span>"{scale.first}"</span>
    <span>"{(scale.first + scale.last) / 2}"</span>
    <span>"{scale.last}"</span>
  </span>
}
