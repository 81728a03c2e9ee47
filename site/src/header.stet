// The bar over a climb, with the storey's name, the figures and two buttons.
import icons { Icon }
import ./buttons { IconButton, SoundButton }
import ./clock { clock_text }
import ./rules/storeys { Storey }
import ./rules/umbrella { capacity }
import ./session

pub view Header() {
  live held = session.umbrella.held
  live clock = clock_text(session.climb_ticks)

  // The backing is solid, so that no wet floor runs through the words. Its color is inline because
  // a page test can read an attribute, but not what a style sheet has set.
  <header style.background-color="#040b13">
    <div class="storey" key={session.storey.name}>
      <p class="eyebrow">"Storey {Int(session.storey) + 1} of {Storey.all.size}"</p>
      <h1>{session.storey.title}</h1>
    </div>
    <div class="figures">
      <p class="water">
        <Icon name={icons.droplet}/>
        <span class="gauge"><span style.width="{100 * @held / capacity}%"></span></span>
        <span class="count">{@held.with_noun("drop", "drops")}</span>
      </p>
      <p class="faith"><Icon name={icons.sparkle}/>"{session.on_faith} on faith"</p>
      <p role="timer">{@clock}</p>
    </div>
    <div class="buttons">
      <SoundButton/>
      <IconButton aria-label="Pause" on.press={session.pause()}>
        <Icon name={icons.pause}/>
      </IconButton>
    </div>
  </header>
}
