// The title, and the menu that pauses a climb.
import widgets/dialog
import ./keys { ControlList }
import ./rules/builder { TowerNumber, tower_count }
import ./session

pub view Title() {
  <section class="title">
    <p class="eyebrow">"Tower {session.number}"</p>
    <h1>"Stairs " <em>"made of"</em> " Drips"</h1>
    <p class="lead">
      "The tower is invisible, but the water knows where it is. Watch where the drips land, and "
      "follow them to the roof."
    </p>
    <button class="primary" autofocus on.click={session.climb()}>"Begin the climb"</button>
    <ControlList/>
  </section>
}

pub view PauseMenu() {
  var wanted: TowerNumber? = session.next_number()

  // A key that has been held since before the menu opened would close it again.
  fn ignore_held_key(event: KeyEvent) {
    if event.repeat and event.key is "Escape" | " " { event.prevent_default() }
  }

  <dialog.Dialog
    class="pause"
    aria-label="Paused"
    on.close={session.climb()}
    on.keydown={ignore_held_key(event)}
  >
    <h2>"Paused in tower {session.number}"</h2>
    <ControlList/>
    <p class="muted">
      "Turning the umbrella back spills it, and it can't float while it's a bowl. A fall costs "
      "nothing but height."
    </p>
    <div class="row">
      <button class="primary" autofocus on.click={session.climb()}>"Keep climbing"</button>
      <button on.click={session.start(session.number)}>"Start again"</button>
    </div>
    <p class="muted draughts">
      "From tower 2 there are draughts. Drops rise in an updraught, and slant in a side draught. "
      "To ride either, jump in with the umbrella open, keep holding, and steer. Where no water "
      "passes, a spin will find them."
    </p>
    <form class="row" on.submit={if @wanted is some(number) { session.start(number) }}>
      <label>
        "Another tower, from 1 to {tower_count}"
        <input inputmode="numeric" value={edit @wanted}/>
      </label>
      <button disabled={@wanted is none}>"Go there"</button>
    </form>
  </dialog.Dialog>
}
