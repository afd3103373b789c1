import site
import widgets/dialog
import widgets/shortcuts { Command }
import widgets/tabs
import widgets/toasts
import ./matching/strong_matches { merge_strong_matches }
import ./reading/extract_correction { correct_extract }
import ./reading/rewording { reword }
import ./rules/archive { Archive }
import ./rules/household { save_household }
import ./rules/loading { read_records }
import ./rules/records { Records }
import ./sample/sample { sample_records }
import ./state/desk
import ./state/place { Screen }
import ./views/compare_dialog { CompareDialog }
import ./views/matches_screen { MatchesScreen }
import ./views/people_screen { PeopleScreen }
import ./views/records_screen { RecordsScreen }
import ./views/toolbar { Notices, Toolbar, UnsavedNotice }
import ./views/unresolved_screen { UnresolvedScreen }

// No handler adds a merger except by `desk.merge` or `desk.merge_strong`, or by starting on other
// records altogether.
claim before desk.amend(was, next) {
  every merger in next.mergers { was.mergers.has(merger) }
}

claim before desk.replace_all(next) {
  next == Records {}
    or next == sample_records
    or any Files.read_text(_) returned some(text) { read_records(text) returned some(next) }
}

// No handler gives a merger grounds of its own making.
claim never uses Archive.merge except [desk.merged, merge_strong_matches]

// No handler corrects an extract without the checks on its ties and its unsure marks.
claim never uses reword except [correct_extract]

// No handler makes a household, or puts anyone on its list, except by saving its table.
claim never uses Archive.list_household except [save_household]

// Nothing is saved in any other way, apart from what Undo and Redo bring back.
claim never uses desk.save except [desk.amend, desk.merge, desk.merge_strong, desk.replace_all]
claim never uses desk.write except [desk.save, desk.step_back, desk.step_forward]
claim never uses Storage.set except [desk.write]

// Nothing is saved without first looking for another tab's work, and finding none.
claim before desk.write(_) { desk.check_unchanged returned true }

const config = site.Config { base: "./" }

type Shortcut = undo | redo

const commands: List<Command<Shortcut>> = [
  Command { id: :undo, label: "Undo", keys: "mod+z" },
  Command { id: :redo, label: "Redo", keys: "mod+shift+z" },
]

fn count_on(screen: Screen) -> Int {
  match screen {
    :records => desk.records.extracts.size
    :matches => desk.survey.matches.size
    :people => desk.survey.individuals().size
    :unresolved => desk.survey.unresolved().size
  }
}

view Page() {
  var listener = shortcuts.Listener()

  <div
    class="page"
    on.keydown={match @listener.press(event, commands) {
      some(:undo) => desk.step_back()
      some(:redo) => desk.step_forward()
      none => {}
    }}
  >
    <header class="masthead">
      <h1>"Which " <em>"Jón"</em> " Is This"</h1>
      <tabs.Tabs
        id="screens"
        aria-label="Screens"
        items={Screen.all}
        selected={place.screen}
        on.select={place.go_to(value)}
      >
        view label(screen) {
          "{screen.label} " <span class="count">"{count_on(screen)}"</span>
        }
      </tabs.Tabs>
      <Toolbar/>
    </header>
    <main>
      <UnsavedNotice/>
      if place.screen == :records { <Notices/> }
      <tabs.Panel id="screens">
        match place.screen {
          :records => <RecordsScreen/>
          :matches => <MatchesScreen/>
          :people => <PeopleScreen/>
          :unresolved => <UnresolvedScreen/>
        }
      </tabs.Panel>
    </main>
    <CompareDialog/>
    <dialog.ConfirmDialog/>
    <toasts.ToastList/>
  </div>
}
