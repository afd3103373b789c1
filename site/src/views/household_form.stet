// Reads an extract as a household, in a table that has a row for each person.
import fields
import router
import extra/data_table { Query }
import widgets/dialog
import ../matching/wording { marked_tie_text }
import ../reading/household_rows { lines_without_row, read_rows }
import ../reading/household_table { household_of, is_incomplete }
import ../rules/archive { Refusal }
import ../rules/records { Extract }
import ../state/changes
import ../state/desk
import ./household_cells { AgeCell, LineCell, NameCell, OwnersCell, RelationCell, SexCell }
import ./passage { ClashReport, RowsReport }

// The cells draw and change the rows themselves, so the table needs only their places.
data Place is fields.Fields { at: Size }

const columns = [
  data_table.column("line", "Line", cell_class: "wrap", has_data: false),
  data_table.column("name", "Name", cell_class: "wrap", has_data: false),
  data_table.column("sex", "Sex", cell_class: "wrap", has_data: false),
  data_table.column("age", "Age", cell_class: "wrap", has_data: false),
  data_table.column("relation", "Relation", cell_class: "wrap", has_data: false),
  data_table.column("of", "Of", cell_class: "wrap", has_data: false),
]

// `extract` is as it was when the form opened.
pub view HouseholdForm(extract: Extract, on.close) {
  var original = read_rows(desk.archive, extract)
  var rows = copy @original
  var farm = ""
  var refusal: Refusal? = none

  // These are put into words at once, since another tab could unmark their people.
  var marked_ties = @original.map(row => {
    row.marked_ties().map(it => marked_tie_text(it.tie, it.is_subject, desk.archive, desk.profiles))
  })

  live household = household_of(extract.id, @farm, @rows)
  live has_changes = @rows != @original or @farm != ""
  live is_outdated =
    desk.records.extract(extract.id) != extract or read_rows(desk.archive, extract) != @original
  live rowless = lines_without_row(extract.text, @original)
  live places = List.filled_by(@original.size, at => Place { at })
  live table =
    data_table.table(@places, it => "{it.at}", columns, Query { page_size: max(@places.size, 1) })

  fn save() {
    wanted = copy (@household else return)
    if @is_outdated { return }
    is_saved = changes.save_household(wanted) catch found {
      @refusal = found
      Window.scroll_into_view("household-refusal")
      return
    }

    if is_saved { on.close() }
  }

  task forget_refusal {
    restart on @rows, desk.records

    @refusal = none
  }

  task guard_changes {
    run while @has_changes

    await router.ask_before_leaving("Discard your changes to the table?")
  }

  action leave() {
    skip if running

    if not @has_changes
        or await dialog.confirm(
          "Discard your changes to the table?",
          accept: "Discard",
          decline: "Keep them",
        ) {
      await on.close()
    }
  }

  <dialog.AlertDialog class="roomy widest framed" aria-label="Household" on.close={leave()}>
    <form class="household" on.submit={save()}>
      <div class="scrolling">
        <hgroup>
          <h2 tabindex="-1" autofocus>"The household in {extract.citation()}"</h2>
          <p>
            "Check each guess. The rows that are ticked will be listed as different people. What has a lock is already marked."
          </p>
        </hgroup>
        <label class="farm">
          "Farm"
          <input aria-label="Farm" value={edit @farm}/>
          <small>"If you give one, it's the home of everyone who has none in this extract."</small>
        </label>
        if not @rowless.is_empty() { <Rowless lines={@rowless}/> }
        <data_table.Table
          table={@table}
          label="The household"
          class="in-pane"
          empty="No line has a name that's marked or dotted. Mark the names first."
        >
          view cell(place, field) {
            at = place.at
            match field {
              "line" => <LineCell text={extract.text} at={at} row={edit @rows[at]}/>
              "name" => <NameCell at={at} row={edit @rows[at]}/>
              "sex" => <SexCell at={at} row={edit @rows[at]}/>
              "age" => <AgeCell at={at} row={edit @rows[at]}/>
              "relation" => <RelationCell at={at} row={edit @rows[at]} marked={@marked_ties[at]}/>
              else => if @rows[at].is_included and @rows[at].kin is not none {
                <OwnersCell at={at} rows={@rows} on.change={@rows[at].owners = value}/>
              }
            }
          }
        </data_table.Table>
        <div id="household-refusal" class="part">
          if @refusal is some(:clash(clash)) {
            <ClashReport clash={clash} subject="table"/>
          } else if @refusal is some(:listed_separately(two)) {
            <RowsReport
              rows={two}
              heading="Refused: these two rows are already one person."
              has_links={false}
            />
            <p class="muted">"Leave one of them out, or undo their merger first."</p>
          }
        </div>
      </div>
      <footer>
        if @is_outdated {
          <p class="alert danger" role="alert">
            "This extract or its marks have changed since the table was opened, so it can't be saved. Cancel, and open it again."
          </p>
        } else if @rows.find_where(it => is_incomplete(it, @rows)) is some(at) {
          <p class="danger" role="status">
            "Row {at + 1} needs your attention before you can save."
          </p>
        } else if @rows.is_empty() {
          <p class="danger" role="status">"There are no rows to save."</p>
        }
        <button type="button" on.click={on.close()}>"Cancel"</button>
        // Enter in a cell mustn't save the rows that haven't been checked yet.
        <button
          type="button"
          class="primary"
          disabled={@household is none or @is_outdated or @rows.is_empty()}
          on.click={save()}
        >
          "Save household"
        </button>
      </footer>
    </form>
  </dialog.AlertDialog>
}

view Rowless(lines: [Text]) {
  <section class="rowless">
    <p>
      <strong>"No row for {lines.size.with_noun("line", "lines")}."</strong>
      " Marking a name on a line gives it one. If someone is missing, cancel and mark their name."
    </p>
    for at, line in lines key at { <blockquote>{line}</blockquote> }
  </section>
}
