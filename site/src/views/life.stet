// One person's life story.
import icons { Icon }
import widgets/toasts
import ../matching/profile { Profile }
import ../state/desk
import ../story/story { Chapter, story_of }
import ./family { Family }
import ./mergers { Mergers }
import ./parts { SecondLook }
import ./passage { Passage }

pub view Life(person: Profile) {
  live story = story_of(person, desk.archive, desk.profiles)

  <article id="life" class="life-story" tabindex="-1">
    <header>
      <h2>{person.name()} " " <span class="dates">{person.dates()}</span></h2>
      <button
        class="ghost small"
        on.click={
          if await Clipboard.write(@story.text()) {
            toasts.show("Copied, with its sources.")
          } else {
            toasts.show("This browser wouldn't copy it.", kind: :warning)
          }
        }
      >
        <Icon name={icons.copy_icon}/>"Copy"
      </button>
      <button class="ghost small" on.click={Window.print()}>
        <Icon name={icons.printer}/>"Print"
      </button>
    </header>
    if desk.survey.is_unresolved(person) {
      <p class="muted">
        "This mention is unresolved. It may yet turn out to be someone else in the records."
      </p>
    }
    <SecondLook person={person}/>
    if not @story.summary.is_empty() {
      <p class="summary">
        for at, clause in @story.summary key at {
          {clause.text}
          <sup>{clause.sources.map(source => "{source}").join(",")}</sup>
          " "
        }
      </p>
    }
    if not person.relatives.is_empty() { <Family person={person}/> }
    <section class="part">
      <h3>"In the records"</h3>
      <ol class="chapters">
        for chapter in @story.chapters key chapter.number { <Entry chapter={chapter}/> }
      </ol>
    </section>
    <Mergers person={person}/>
  </article>
}

view Entry(chapter: Chapter) {
  <li>
    <div class="when">
      <sup>"{chapter.number}"</sup>
      if chapter.year is some(year) { "{year}" } else { "n.d." }
    </div>
    <div class="part">
      if not chapter.statements.is_empty() { <p class="said">{chapter.statements.join(" · ")}</p> }
      <Passage quote={chapter.quote}/>
    </div>
  </li>
}
