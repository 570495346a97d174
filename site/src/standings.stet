// Each reporter's deadline and standing. They have a row of their own, since the cards can be
// scrolled out of sight, and give way to a search's results.
import ./deadlines { Deadline }
import ./desk
import ./time_text { clock_text }

pub view Standings() {
  <section class="standings" aria-label="Deadlines">
    <h2>"Deadlines"</h2>
    <ul>
      for deadline in desk.shift.deadlines key deadline.reporter.name {
        <li><b>{deadline.reporter.name}</b> " " <DueAndStanding deadline={deadline}/></li>
      }
    </ul>
  </section>
}

pub view DueAndStanding(deadline: Deadline) {
  live ready = desk.readiness_of(deadline.reporter.search.scope())
  live standing = deadline.standing(@ready, desk.shift.minute)

  <span class="due">{clock_text(deadline.due)}</span>
  " "
  <span
    class="standing badge"
    class.success={@standing is :on_course | :met}
    class.warning={@standing == :late}
    class.danger={@standing == :missed}
  >
    {@standing.label}
  </span>
}
