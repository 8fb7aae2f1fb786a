import icons { Icon }
import widgets/tooltips
import ./cards { PauseCard, TitleCard }
import ./ending { Farewell, Photograph }
import ./game
import ./keyboard
import ./sound { Speaker, WebAudio }
import ./stage { Stage }
import ./stars { Goal, goals_of, tally_of }

with Speaker = WebAudio {}

view Page() {
  <main
    class="dark game is-{game.phase.name}"
    class.tall={stage.camera == :tall}
    on.keydown={keyboard.press(event)}
  >
    <header class="bar">
      if game.phase != :title { <Scoreboard/> }
    </header>
    <div class="stage">
      if game.phase == :finished { <Photograph/> } else { <Stage/> }
      if game.phase == :title { <TitleCard/> }
    </div>
    <footer class="bar">
      match game.phase {
        :title => {}
        :playing | :paused => <p role="status">{game.hint}</p>
        :finished => <Farewell/>
      }
    </footer>
    if game.phase == :paused { <PauseCard/> }
    <tooltips.Tooltips/>
  </main>
}

view Scoreboard() {
  live tally = tally_of(game.round)
  live seconds = game.round.seconds_left()
  live clock = if game.round.is_night() and @seconds > 0 { "To finish" } else { "Daylight" }

  <h1>"Walk Slowly, " <em>"Keep Going"</em></h1>
  <dl class="figures">
    for goal in [Goal.score, Goal.across, Goal.quietly] {
      <div>
        <dt>{goal.label}</dt>
        <dd>
          {@tally.at(goal)}
          if game.round.day is some(day) { <small>"/{goals_of(day).at(goal)}"</small> }
        </dd>
      </div>
    }
    <div><dt>{@clock}</dt><dd>"{@seconds / 60}:{(@seconds % 60).zero_pad(2)}"</dd></div>
  </dl>
  <button
    class="ghost icon"
    aria-label={if sound.is_muted { "Unmute" } else { "Mute" }}
    on.click={sound.toggle()}
  >
    <Icon name={if sound.is_muted { icons.volume_x } else { icons.volume_2 }}/>
  </button>
  if game.phase != :finished {
    <button
      class="ghost icon"
      aria-label="Pause"
      data-tip="Pause, and see the rules and keys"
      data-tip-keys="P"
      on.click={game.pause()}
    >
      <Icon name={icons.pause}/>
    </button>
  }
}
