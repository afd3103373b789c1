// Passages from the records, and the conflicts that they show.
import icons { Icon }
import ../matching/wording { tie_text }
import ../reading/quoting { Quote, quote_tie }
import ../rules/kinship { Conflict }
import ../rules/records { Tie }
import ../state/desk
import ../state/place

pub view Passage(quote: Quote) {
  <figure class="passage">
    <blockquote><Runs quote={quote}/></blockquote>
    <figcaption>
      <button type="button" class="link" on.click={place.show_words(quote.extract, quote.focus)}>
        {quote.citation}
      </button>
    </figcaption>
  </figure>
}

pub view Runs(quote: Quote) {
  for at, run in quote.runs key at {
    if run.is_marked { <mark>{run.text}</mark> } else { {run.text} }
  }
}

fn ties_of(conflict: Conflict) -> List<Tie> {
  match conflict {
    :own_ancestor(line) => line
    :two_mothers(first, second) => [first, second]
  }
}

// `name` is what to call the person who'd be in the conflict.
pub view ConflictReport(conflict: Conflict, name: Str) {
  <section class="conflict" role="alert">
    <h4>
      <Icon name={icons.ban}/>
      match conflict {
        :own_ancestor(_) => "Refused: {name} would be their own ancestor."
        :two_mothers(_, _) => "Refused: {name} would have two birth mothers."
      }
    </h4>
    <ol>
      for tie in ties_of(conflict) {
        <li>
          <p class="statement">{tie_text(tie, desk.archive, desk.profiles)}</p>
          <Passage quote={quote_tie(desk.records, tie)}/>
        </li>
      }
    </ol>
  </section>
}
