// The pairs that could be one person, and those that only the family ties keep apart.
import ../matching/comparison { Comparison }
import ../matching/rivals { find_matches_with_rivals }
import ../reading/quoting { quote_mention }
import ../rules/people { TwoPeople }
import ../state/desk
import ../state/place
import ./evidence { Evidence }
import ./merge_strong { MergeStrong }
import ./parts { PersonName, VerdictBadge }
import ./passage { Passage }

pub view MatchesScreen() {
  live with_rivals = find_matches_with_rivals(desk.survey)

  <div class="screen">
    <section class="matches">
      <hgroup>
        <h2>"Could be one person"</h2>
        <p>
          "Namesakes who have more than the name in common. Nothing is merged until you say so."
        </p>
      </hgroup>
      <MergeStrong with_rivals={@with_rivals}/>
      if desk.survey.matches.is_empty() {
        <p class="empty">
          "Nothing to suggest. Ages, homes and family ties give the page more to go on."
        </p>
      }
      <Cards pairs={desk.survey.matches} with_rivals={@with_rivals}/>
    </section>
    if not desk.survey.blocked.is_empty() {
      <section class="blocked">
        <hgroup>
          <h2>"Stopped by the family ties"</h2>
          <p>"These look alike too, but the kinship that you've marked doesn't allow them."</p>
        </hgroup>
        <Cards pairs={desk.survey.blocked}/>
      </section>
    }
  </div>
}

const cards_at_a_time = 12

view Cards(pairs: [Comparison], with_rivals: Set<TwoPeople> = Set()) {
  var limit = cards_at_a_time

  <div class="cards">
    for pair in pairs[..min(@limit, pairs.size)] key (pair.one, pair.other) {
      <Card pair={pair} has_rival={with_rivals.has(pair.people())}/>
    }
  </div>
  if pairs.size > @limit {
    <button class="raised" on.click={@limit += cards_at_a_time}>
      "Show more ({pairs.size - @limit} left)"
    </button>
  }
}

view Card(pair: Comparison, has_rival: Bool) {
  one = desk.profiles.get(pair.one) else return
  other = desk.profiles.get(pair.other) else return

  <article class="match">
    for person in [one, other] {
      <div class="part">
        <PersonName person={person}/>
        <Passage quote={quote_mention(desk.records, person.main)}/>
      </div>
    }
    <Evidence comparison={pair}/>
    if has_rival {
      <p class="alert warning">"Has a rival, so compare it yourself."</p>
    }
    <footer>
      <VerdictBadge verdict={pair.verdict}/>
      <button
        aria-label="Compare {one.title()} with {other.title()}"
        on.click={place.compare(one.main.id, other.main.id)}
      >
        if pair.verdict.is_match() { "Compare" } else { "See why" }
      </button>
    </footer>
  </article>
}
