// A newsroom's console for working through a leak, which always says how much it can't see yet.
import widgets/toasts
import widgets/tooltips
import ./browsing
import ./document_view { DocumentDialog }
import ./folder_view { FolderSheet }
import ./growth { Growth }
import ./help { Help }
import ./masthead { Masthead }
import ./overview { Overview }
import ./pipeline { Pipeline }
import ./records { Records }
import ./search_panel { SearchPanel }
import ./standings { Standings }

view Page() {
  <div class="console" on.keydown={help.press(event)}>
    <Masthead/>
    <main>
      <div class="summary"><Overview/><Growth/></div>
      <Standings/>
      <SearchPanel/>
      <Pipeline/>
      <Records/>
    </main>
    if browsing.folder is some(folder) { <FolderSheet folder={folder}/> }
    if browsing.document is some(id) { <DocumentDialog id={id}/> }
    <Help/>
    <toasts.ToastList/>
    <tooltips.Tooltips/>
  </div>
}
