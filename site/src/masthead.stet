// The bar at the top, with the clock and its controls.
import icons { Icon }
import widgets/menus
import ./clicks
import ./desk { Speed }
import ./help
import ./time_text { clock_text }

pub view Masthead() {
  var pause_gate = clicks.Gate(:pause)

  <header class="masthead">
    <hgroup>
      <h1>"How Much Is Searchable"</h1>
      <p>"A made-up leak, and you’re its data editor"</p>
    </hgroup>
    <div class="clock-controls">
      <span class="clock" class.running={not desk.is_paused and desk.is_anyone_busy}>
        {clock_text(desk.shift.minute)}
      </span>
      <button class="primary play" on.click={if @pause_gate.admits(event) { desk.toggle_pause() }}>
        if desk.is_paused {
          <Icon name={icons.play}/>"Run"
        } else {
          <Icon name={icons.pause}/>"Pause"
        }
      </button>
      <button
        class="icon"
        aria-label="Step one minute"
        data-tip="Step one minute"
        disabled={not desk.is_anyone_busy}
        on.click={desk.step()}
      >
        <Icon name={icons.step_forward}/>
      </button>
      <div class="segmented" role="group" aria-label="Speed">
        for speed in Speed.all {
          <button aria-pressed={speed == desk.speed} on.click={desk.run_at(speed)}>
            {speed.label}
          </button>
        }
      </div>
    </div>
    <menus.Menu class="ghost">
      view label() { "Start over" <Icon name={icons.chevron_down}/> }
      <menus.MenuItem on.click={desk.start_new_trove()}>"With a new trove"</menus.MenuItem>
      <menus.MenuItem on.click={desk.start_practice()}>"With a tiny practice trove"</menus.MenuItem>
    </menus.Menu>
    <button
      class="ghost icon"
      aria-label="How it works"
      data-tip="How it works"
      on.click={help.open()}
    >
      <Icon name={icons.info}/>
    </button>
  </header>
}
