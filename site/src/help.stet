// The keyboard's shortcuts, and the dialog that explains the page.
import widgets/dialog
import widgets/shortcuts { Command }
import ./desk

type Action = search | pause | step | balance | retry | help

const commands: List<Command<Action>> = [
  Command { id: :search, label: "Search", keys: "/" },
  Command { id: :pause, label: "Pause or run", keys: "p" },
  Command { id: :step, label: "Step one minute", keys: "s" },
  Command { id: :balance, label: "Balance the workers", keys: "b" },
  Command { id: :retry, label: "Retry all failed files", keys: "r" },
  Command { id: :help, label: "How it works", keys: "?" },
]

var listener = shortcuts.Listener()
var is_open = false

pub fn open() { @is_open = true }

pub fn press(event: KeyEvent) {
  wanted = @listener.press(event, commands) else return
  match wanted {
    :search => Window.focus("query")
    :pause => desk.toggle_pause()
    :step => desk.step()
    :balance => desk.balance_workers()
    :retry => desk.retry_all()
    :help => open()
  }
}

pub view Help() {
  if @is_open {
    <dialog.Dialog class="help" aria-label="How it works" on.close={@is_open = false}>
      // The focus would otherwise start on the button at the bottom, and scroll down to it.
      <h2 tabindex="-1" autofocus>"You’re the data editor"</h2>
      <p>
        "A shipping company’s records have leaked, and reporters in five countries are already"
        " searching them. Twelve workers open the files, read the scans, translate and index. Each"
        " mailbox that they open makes the pile bigger."
      </p>
      <ul>
        <li>
          <b>"Promote a folder"</b>
          " that a reporter is waiting on, and its files go first at every stage."
        </li>
        <li>
          <b>"Move workers"</b> " to the slowest stage, by dragging them or with its + button."
        </li>
        <li><b>"Retry failed files."</b> " A folder can be complete and still hide a story."</li>
        <li>
          <b>"Skip a file"</b>
          " that isn’t worth the wait, with the Skip button in its dialog. Nothing waits for it, but"
          " it stays unread, and its folders incomplete, until you press Put back."
        </li>
        <li><b>"Open a search"</b> " to see its hits, and its blind spots, on the tiles."</li>
        <li>
          <b>"Watch the deadlines."</b>
          " Each search guesses when it will be ready, and a reporter is running late if that’s after"
          " their deadline, or never. Promote folders shows first who would pay for it. At the"
          " deadline, a reporter files what their search says, and has met it if nothing is waiting"
          " in their folders. Hits that turn up later may call for a correction."
        </li>
      </ul>
      <shortcuts.Sheet commands={commands}/>
      <footer>
        <button class="primary" on.click={@is_open = false}>"Back to the desk"</button>
      </footer>
    </dialog.Dialog>
  }
}
