// The parent's buttons for watching a try, pausing it and starting over.
import icons { Icon }
import ../practice { Player }
import ../screens

pub view RunButtons() {
  live has_phrase = not practice.run.trial.wanted.is_empty()

  fn start(player: Player) {
    practice.start(player)
    screens.bring_the_scan_into_sight()
  }

  <div class="row">
    if practice.has_started {
      if practice.is_running {
        <button on.click={practice.set_paused(true)}><Icon name={icons.pause}/>"Pause"</button>
      }
      <button
        on.click={
          practice.stop()
          Window.focus("switch")
        }
      >
        <Icon name={icons.rotate_ccw}/>
        "Start over"
      </button>
    } else if @has_phrase {
      <button on.click={start(:page)}><Icon name={icons.play}/>"Watch it"</button>
      <button on.click={start(:page_with_a_miss)}>"Watch a miss"</button>
    }
  </div>
}
