import site
import widgets/dialog
import widgets/shortcuts { Command }
import widgets/tabs
import widgets/toasts
import ./state/desk
import ./state/place { Screen }
import ./views/compare_dialog { CompareDialog }
import ./views/matches_screen { MatchesScreen }
import ./views/people_screen { PeopleScreen }
import ./views/records_screen { RecordsScreen }
import ./views/toolbar { Notices, Toolbar }
import ./views/unresolved_screen { UnresolvedScreen }

const config = site.Config { base: "./" }

type Shortcut = undo | redo

const commands: List<Command<Shortcut>> = [
  Command { id: :undo, label: "Undo", keys: "mod+z" },
  Command { id: :redo, label: "Redo", keys: "mod+shift+z" },
]

fn count_on(screen: Screen) -> Int {
  match screen {
    :records => desk.records.extracts.size
    :matches => desk.survey.matches.size
    :people => desk.survey.individuals().size
    :unresolved => desk.survey.unresolved().size
  }
}

view Page() {
  var listener = shortcuts.Listener()

  <div
    class="page"
    on.keydown={match @listener.press(event, commands) {
      some(:undo) => desk.step_back()
      some(:redo) => desk.step_forward()
      none => {}
    }}
  >
    <header class="masthead">
      <h1>"Which " <em>"Jón"</em> " Is This"</h1>
      <tabs.Tabs
        id="screens"
        aria-label="Screens"
        items={Screen.all}
        selected={place.screen}
        on.select={place.go_to(value)}
      >
        view label(screen) {
          "{screen.label} " <span class="count">"{count_on(screen)}"</span>
        }
      </tabs.Tabs>
      <Toolbar/>
    </header>
    <main>
      if place.screen == :records { <Notices/> }
      <tabs.Panel id="screens">
        match place.screen {
          :records => <RecordsScreen/>
          :matches => <MatchesScreen/>
          :people => <PeopleScreen/>
          :unresolved => <UnresolvedScreen/>
        }
      </tabs.Panel>
    </main>
    <CompareDialog/>
    <dialog.ConfirmDialog/>
    <toasts.ToastList/>
  </div>
}
