// The game's name, and the buttons that aren't part of playing.
import icons { Icon }
import ./game
import ./saved

pub view Header() {
  <header>
    <h1>"Flip the Mosaic"</h1>
    <Tool
      label="Slow and guided"
      aria-pressed={saved.settings.is_guided}
      on.click={saved.toggle_guide()}
    >
      <Icon name={icons.turtle}/>
    </Tool>
    <Tool label="Mute" aria-pressed={saved.settings.is_muted} on.click={saved.toggle_sound()}>
      <Icon name={if saved.settings.is_muted { icons.volume_x } else { icons.volume_2 }}/>
    </Tool>
    <Tool label="Start over" on.click={game.choose(game.level)}>
      <Icon name={icons.rotate_ccw}/>
    </Tool>
  </header>
}

view Tool(label: Str, children: view(), ...button) {
  <button class="ghost icon" aria-label={label} data-tip={label} ...>children()</button>
}
