// Puts two people side by side, tests their merger, and lets the historian decide.
import icons { Icon }
import widgets/dialog
import widgets/toasts
import ../matching/comparison { Comparison, compare }
import ../matching/lifespan { scale_for }
import ../matching/profile { Profile }
import ../matching/wording { relatives_text }
import ../reading/quoting { quote_mention }
import ../rules/records { Id }
import ../state/changes
import ../state/desk
import ../state/place
import ./evidence { Evidence }
import ./lifeline { Axis, Lifeline }
import ./parts { PersonName, VerdictBadge, profile_of }
import ./passage { ConflictReport, Passage, RowsReport }

pub view CompareDialog() {
  (first, second) = place.comparisons.last() else return
  one = profile_of(first) else return
  other = profile_of(second) else return

  if one.id == other.id { return }

  <dialog.Dialog class="roomy" aria-label="Are they one person?" on.close={place.stop_comparing()}>
    <Pair
      key={(first, second)}
      first={one.name_for(first)}
      second={other.name_for(second)}
      one={one}
      other={other}
    />
  </dialog.Dialog>
}

view Pair(first: Id, second: Id, one: Profile, other: Profile) {
  var reason = ""

  live comparison = compare(one, other, desk.profiles)
  live conflict = desk.archive.test_merger(first, second)
  live rows = desk.archive.test_households(first, second)
  live is_allowed = @conflict is none and @rows is none
  live grounds = @comparison.grounds(@reason, desk.profiles)

  fn merge() {
    if changes.merge(first, second, :compared(@reason)) {
      toasts.show("Merged into {profile_of(first)?.title() else ""}.", kind: :success)
      place.finish_comparison()
    }
  }

  fn keep_apart() {
    if changes.attempt(it => it.keep_apart(first, second)) { place.finish_comparison() }
  }

  <form class="pair" on.submit={merge()}>
    <header>
      <h2 tabindex="-1" autofocus>"Are they one person?"</h2>
      <VerdictBadge verdict={@comparison.verdict}/>
    </header>
    if @rows is some(rows) {
      <RowsReport rows={rows} heading="Refused: a household lists them as two people."/>
    }
    if @conflict is some(conflict) { <ConflictReport conflict={conflict} name={one.name()}/> }
    <div class="sides">
      <Side person={one} other={other}/>
      <Side person={other} other={one}/>
    </div>
    <Evidence comparison={@comparison}/>
    if @is_allowed { <Reason comparison={@comparison} reason={edit @reason}/> }
    <footer>
      <button type="button" class="ghost" on.click={place.finish_comparison()}>
        if place.comparisons.size > 1 { "Back" } else { "Close" }
      </button>
      if @comparison.distinction is some(id) {
        <button type="button" on.click={changes.attempt(it => it.reconsider(id))}>
          "Reopen the question"
        </button>
      } else if @rows is none {
        <button type="button" on.click={if event.click_count < 2 { keep_apart() }}>
          "They're different people"
        </button>
      }
      if @is_allowed {
        // The next pair takes this one's place, so half of a double click mustn't merge that too.
        <button
          class="primary"
          disabled={@grounds.is_empty()}
          on.click={if event.click_count > 1 { event.prevent_default() }}
        >
          <Icon name={icons.merge}/>"Merge them"
        </button>
      } else if @conflict is some(:two_mothers(one_tie, other_tie))
          and @comparison.verdict == :mothers_first {
        <button
          type="button"
          class="primary"
          on.click={place.compare_first(one_tie.relative, other_tie.relative)}
        >
          "Compare the mothers"
        </button>
      }
    </footer>
  </form>
}

view Side(person: Profile, other: Profile) {
  <section class="side">
    <PersonName person={person}/>
    if scale_for([person, other]) is some(scale) {
      <div><Lifeline person={person} scale={scale}/><Axis scale={scale}/></div>
    }
    if not person.relatives.is_empty() {
      <p class="muted">{relatives_text(person, desk.profiles)}</p>
    }
    <div class="passages">
      for mention in person.mentions if mention.form != :pronoun or mention.id == person.main.id {
        <Passage quote={quote_mention(desk.records, mention)}/>
      }
    </div>
  </section>
}

view Reason(comparison: Comparison, edit reason: Text) {
  <label>
    if comparison.needs_reason() { "Your reason" } else { "Your reason (optional)" }
    <input aria-label="Your reason" value={edit @reason}/>
    if comparison.clues.is_empty() {
      <small>"A shared name alone never merges two people. Say what else makes them one."</small>
    } else if comparison.needs_reason() {
      <small>"Something speaks against this merger, so say why you trust it."</small>
    }
  </label>
}
