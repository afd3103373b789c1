import site
import widgets/toasts
import ./views/compare_dialog { CompareDialog }
import ./views/records_screen { RecordsScreen }

const config = site.Config { base: "./" }

view Page() {
  <div class="page">
    <header class="masthead">
      <h1>"Which " <em>"Jón"</em> " Is This"</h1>
    </header>
    <main><RecordsScreen/></main>
    <CompareDialog/>
    <toasts.ToastList/>
  </div>
}
