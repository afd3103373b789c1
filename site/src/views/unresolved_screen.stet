import extra/data_table { DataTable }
import ../matching/unresolved { open_questions }
import ../reading/quoting { quote_mention }
import ../state/desk
import ../state/place
import ./passage { Runs }

pub view UnresolvedScreen() {
  live columns = [
    data_table.column("words", "Mention"),
    data_table.column("year", "Year"),
    data_table.column("source", "Source"),
    data_table.column("passage", "Passage", sortable: false),
    data_table.column("why", "Why it's open"),
  ]
  live questions = open_questions(desk.records, desk.survey)
  live table = data_table.table(@questions, it => "{it.mention}", @columns)

  <div class="screen">
    <section class="part">
      <hgroup>
        <h2>"Unresolved mentions"</h2>
        <p>
          "Each is resolved once it's merged, told apart from its namesakes, or counted as a person of their own."
        </p>
      </hgroup>
      <div class="ledger">
        <DataTable
          table={@table}
          label="Unresolved mentions"
          empty="Every mention has found its person."
        >
          view cell(question, field) {
            mention = desk.records.mention(question.mention) else return
            match field {
              "words" => <button
                class="link question"
                aria-label="Open {question.words} in {question.source}"
                on.click={place.show_words(mention.extract, mention.span)}
              >
                {question.words}
              </button>
              "passage" => <span class="quoted">
                <Runs quote={quote_mention(desk.records, mention)}/>
              </span>
              "year" => if question.year is some(year) { "{year}" } else { "n.d." }
              else => "{@table.cell_text(question, field)}"
            }
          }
        </DataTable>
      </div>
    </section>
  </div>
}
