// What's shown beside the tower once it has been climbed.
import browser
import icons { Icon }
import ./buttons { SoundButton }
import ./clock { clock_text }
import ./framing { Focus }
import ./rules/storeys { Storey }
import ./session

// results.css leaves at least this many pixels between the list and the footer.
const gap_under_list = 8.0

const legend =
  "Each star is a landing where no water showed as you took off. Choose one to look closer."

table verdict(landings_on_faith: Int) -> Text {
  0     => "The water went ahead of you to every step. Choose a storey for a closer look."
  1..=8 => legend
  else  => "What nerve! {legend}"
}

pub view Results() {
  var is_shown = false
  var has_more_below = false

  // The daybreak comes first, and by then the last jump's key has been let go.
  task wait_for_daybreak {
    await sleep(3500ms)
    @is_shown = true
  }

  // On a small screen the list goes on under the footer, where nothing of it may show.
  fn measure(panel: HTMLElement) {
    @has_more_below =
      F64(panel.scroll_height - panel.client_height) - panel.scroll_top > gap_under_list
  }

  fn keep_measuring(panel: HTMLElement) {
    ResizeObserver(_ => measure(panel)).observe(panel)
    panel.on_scroll(_ => measure(panel))
  }

  if @is_shown {
    <section
      id="results"
      class="results"
      aria-label="Results"
      tabindex="-1"
      autofocus
      on.mount={keep_measuring(element)}
    >
      <p class="eyebrow">"The top of tower {session.number}"</p>
      <SoundButton class="sound"/>
      <h1>"It was there all along."</h1>
      <Figures/>
      <p class="verdict">{verdict(session.on_faith)}</p>
      <ul>
        for storey in Storey.all.reversed() { <StoreyRow storey={storey}/> }
      </ul>
      <footer>
        if @has_more_below {
          <button class="more" on.click={scroll_to_end()}>
            "More storeys"
            <Icon name={icons.chevrons_down}/>
          </button>
        }
        <button class="primary" on.click={session.start(session.next_number())}>
          "Next tower"
        </button>
        <button on.click={session.start(session.number)}>"Climb it again"</button>
      </footer>
    </section>
    if session.focus != :tower {
      <button class="back" on.click={session.look_at(:tower)}>
        <Icon name={icons.zoom_out}/>
        "Whole tower"
      </button>
    }
  }
}

fn scroll_to_end() {
  panel = document.element("section#results")
  panel.scroll_top = panel.scroll_height
}

view Figures() {
  <dl>
    <div class="faith"><dt>"On faith"</dt><dd>{session.on_faith}</dd></div>
    <div><dt>"Time"</dt><dd>{clock_text(session.climb_ticks)}</dd></div>
    <div><dt>"Caught"</dt><dd>{session.umbrella.caught}</dd></div>
    <div><dt>"Flung"</dt><dd>{session.umbrella.thrown}</dd></div>
  </dl>
}

view StoreyRow(storey: Storey) {
  live landings = session.landings_in(storey)

  <li>
    <LookButton class="name" subject={:storey(storey)}>{storey.title}</LookButton>
    <span class="stars">
      for index in @landings {
        <LookButton class="star" subject={:landing(index)} aria-label="Landing {index + 1}">
          {index + 1}
        </LookButton>
      }
    </span>
  </li>
}

// Moves the camera in for a closer look, or out again if it's already there.
view LookButton(subject: Focus, children: view(), ...button) {
  live is_chosen = session.focus == subject

  <button
    aria-pressed={@is_chosen}
    on.click={session.look_at(if @is_chosen { :tower } else { subject })}
    ...
  >
    children()
  </button>
}
