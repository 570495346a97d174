// A newsroom's console for working through a leak, which always says how much it can't see yet.
import widgets/toasts
import widgets/tooltips
import ./growth { Growth }
import ./masthead { Masthead }
import ./overview { Overview }
import ./pipeline { Pipeline }
import ./search_panel { SearchPanel }
import ./wall { Wall }

view Page() {
  <div class="console">
    <Masthead/>
    <main>
      <div class="summary"><Overview/><Growth/></div>
      <SearchPanel/>
      <Pipeline/>
      <div class="records"><Wall/></div>
    </main>
    <toasts.ToastList/>
    <tooltips.Tooltips/>
  </div>
}
