// Why some mentions are taken for one person, and the way to take that back.
import icons { Icon }
import ../matching/profile { Profile }
import ../rules/records { Id }
import ../state/changes
import ../state/desk

pub view Mergers(person: Profile) {
  // What a pronoun stands for is changed where it's read, in its extract.
  live mergers = desk.archive.mergers_of(person.id)
    .filter(it => it.grounds.any(ground => ground.basis != :wording))

  if person.mentions.size < 2 { return }

  <section class="part mergers">
    if not @mergers.is_empty() {
      <h3>"Why these are one person"</h3>
      <ul class="statements">
        for merger in @mergers {
          pair = "{cited(merger.first)} and {cited(merger.second)}"
          <li>
            <div>
              <strong>{pair}</strong>
              <p class="muted">
                {
                  merger.grounds
                    .map(it => if it.basis == :judgment {
                      "Your reason: “{it.text}”"
                    } else {
                      it.text
                    })
                    .join(" ")
                }
              </p>
            </div>
            <button
              class="ghost small"
              aria-label="Unmerge {pair}"
              on.click={changes.take_apart(:unmerge(merger.id))}
            >
              "Unmerge"
            </button>
          </li>
        }
      </ul>
    }
    <button class="split-all" on.click={changes.take_apart(:split(person.id))}>
      <Icon name={icons.split}/>"Split into {person.mentions.size} mentions"
    </button>
  </section>
}

fn cited(id: Id) -> Text {
  mention = desk.records.mention(id) else return ""
  "{mention.label} ({desk.records.extract(mention.extract)?.citation() else ""})"
}
