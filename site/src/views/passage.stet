// Passages from the records, and the conflicts that they show.
import icons { Icon }
import ../matching/profile { build_profiles }
import ../matching/wording { name_of, tie_text }
import ../reading/quoting { Quote, quote_listing, quote_tie }
import ../rules/archive { Archive }
import ../rules/clash { Clash }
import ../rules/kinship { Conflict }
import ../rules/listings { TwoRows }
import ../rules/records { Records, Tie }
import ../state/desk
import ../state/place

pub view Passage(quote: Quote, has_link: Bool = true) {
  <figure class="passage">
    <blockquote><Runs quote={quote}/></blockquote>
    <figcaption>
      if has_link {
        <button type="button" class="link" on.click={place.show_words(quote.extract, quote.focus)}>
          {quote.citation}
        </button>
      } else {
        {quote.citation}
      }
    </figcaption>
  </figure>
}

pub view Lines(caption: Str, quote: Quote) {
  <figure class="passage">
    <figcaption>{caption}</figcaption>
    <blockquote><Runs quote={quote}/></blockquote>
  </figure>
}

pub view Runs(quote: Quote) {
  for at, run in quote.runs key at {
    if run.is_marked { <mark>{run.text}</mark> } else { {run.text} }
  }
}

fn ties_of(conflict: Conflict) -> List<Tie> {
  match conflict {
    :own_ancestor(line) => line
    :two_mothers(first, second) => [first, second]
  }
}

fn heading_for(conflict: Conflict, name: Str) -> Text {
  match conflict {
    :own_ancestor(_) => "Refused: {name} would be their own ancestor."
    :two_mothers(_, _) => "Refused: {name} would have two birth mothers."
  }
}

// `name` is what to call the person who'd be in the conflict.
pub view ConflictReport(conflict: Conflict, name: Str) {
  <Refused heading={heading_for(conflict, name)}>
    for tie in ties_of(conflict) {
      <li>
        <p class="statement">{tie_text(tie, desk.archive, desk.profiles)}</p>
        <Passage quote={quote_tie(desk.records, tie)}/>
      </li>
    }
  </Refused>
}

// The lines of two rows that a household has as different people.
pub view RowsReport(rows: TwoRows, heading: Str, has_links: Bool = true) {
  <Refused heading={heading}>
    for listing in [rows.one, rows.other] {
      <li><Passage quote={quote_listing(desk.records, listing)} has_link={has_links}/></li>
    }
  </Refused>
}

// Why a correction or a household's table was refused, in the words and names that it would have
// left.
pub view ClashReport(clash: Clash, subject: Str = "correction") {
  live archive =
    Archive.open(Records { ..clash.refused, ties: [] }) else panic("only the ties clash")
  live profiles = build_profiles(@archive)

  ties: List<Tie> = match clash.fault {
    :impossible(conflict) => ties_of(conflict)
    :already_marked(one, other) => [one, other]
  }

  child = name_of(ties[0].subject, @archive, @profiles)
  heading = match clash.fault {
    :impossible(conflict) => heading_for(conflict, child)
    :already_marked(tie, _) => "Refused: the {tie.role.name} of {child} is already marked."
  }

  <Refused heading={heading}>
    for tie in ties {
      <li>
        <p class="statement">{tie_text(tie, @archive, @profiles)}</p>
        // A link would lead away from the typing, to words that may not have been saved.
        <Passage quote={quote_tie(clash.refused, tie)} has_link={false}/>
      </li>
    }
  </Refused>
  <p class="muted">
    "If this {subject} is right, then an earlier merger or tie is wrong, or two mentions have yet to be merged."
  </p>
}

view Refused(heading: Str, children: view()) {
  <section class="conflict" role="alert">
    <h4><Icon name={icons.ban}/>{heading}</h4>
    <ol>children()</ol>
  </section>
}
