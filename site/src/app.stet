import site
import widgets/dialog
import widgets/tabs
import widgets/toasts
import ./state/desk
import ./state/place { Screen }
import ./views/compare_dialog { CompareDialog }
import ./views/matches_screen { MatchesScreen }
import ./views/people_screen { PeopleScreen }
import ./views/records_screen { RecordsScreen }
import ./views/unresolved_screen { UnresolvedScreen }

const config = site.Config { base: "./" }

fn count_on(screen: Screen) -> Int {
  match screen {
    :records => desk.records.extracts.size
    :matches => desk.survey.matches.size
    :people => desk.survey.individuals().size
    :unresolved => desk.survey.unresolved().size
  }
}

view Page() {
  <div class="page">
    <header class="masthead">
      <h1>"Which " <em>"Jón"</em> " Is This"</h1>
      <tabs.Tabs
        id="screens"
        aria-label="Screens"
        items={Screen.all}
        selected={place.screen}
        on.select={place.go_to(value)}
      >
        view label(screen) {
          "{screen.label} " <span class="count">"{count_on(screen)}"</span>
        }
      </tabs.Tabs>
    </header>
    <main>
      <tabs.Panel id="screens">
        match place.screen {
          :records => <RecordsScreen/>
          :matches => <MatchesScreen/>
          :people => <PeopleScreen/>
          :unresolved => <UnresolvedScreen/>
        }
      </tabs.Panel>
    </main>
    <CompareDialog/>
    <dialog.ConfirmDialog/>
    <toasts.ToastList/>
  </div>
}
