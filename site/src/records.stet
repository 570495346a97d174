// The tabs under the workers, each of which is one way to look at the pile.
import widgets/tabs
import ./desk
import ./duplicates { Duplicates }
import ./ending { Ending }
import ./estimate { Estimate }
import ./failures { Failures }
import ./wall { Wall }

table Section | title: Str {
  folders     | "Folders"
  failed      | "Failed"
  duplicates  | "Duplicates"
  estimate    | "Estimate"
}

var section = Section.folders

pub view Records() {
  <section class="records" aria-label="The pile">
    if desk.is_finished { <Ending/> }
    <tabs.Tabs
      id="records"
      aria-label="The pile"
      items={Section.all}
      selected={@section}
      on.select={@section = value}
    >
      view label(tab) {
        {tab.title}
        if tab == :failed and desk.totals.failed > 0 {
          " " <span class="badge danger">{desk.totals.failed}</span>
        }
      }
    </tabs.Tabs>
    <tabs.Panel id="records">
      match @section {
        :folders => <Wall/>
        :failed => <Failures/>
        :duplicates => <Duplicates/>
        :estimate => <Estimate/>
      }
    </tabs.Panel>
  </section>
}
