// The canvas, and the loop that runs once for each frame.
import browser
import ./paint/camera { Bounds, Screen }
import ./paint/scene { Scene, Shot }
import ./session { Phase }

// A hidden tab gets no frames, so a long gap counts as a short one.
const longest_frame_seconds = 0.1

// More pixels than this cost a lot, and the soft glows gain nothing by them.
const most_sharpness = 2.0

// The part of the tower that the canvas last showed. It trails the camera's target.
pub var in_view: Bounds? = none

table description(phase: Phase) -> Str {
  :title or :climbing or :paused => "The tower, where only water and the climber can be seen"
  :summit                        => "The whole staircase, with a star for each landing on faith"
}

pub view Stage() {
  <canvas
    key={session.round}
    role="img"
    aria-label={description(session.phase)}
    on.mount={await run(element)}
  ></canvas>
}

fn run(canvas: HTMLCanvasElement) {
  var scene = Scene { camera: current_shot().target }
  var last_frame: F64? = none
  @in_view = none
  loop {
    now = await Window.next_frame()
    seconds = min((now - (last_frame else now)) / 1000.0, longest_frame_seconds)
    last_frame = now
    session.pass_time(seconds)

    shot = current_shot()
    sharpness = min(window.device_pixel_ratio, most_sharpness)
    session.with_sight(sight => {
      scene.advance(sight, shot, seconds)
      scene.paint(canvas, sight, shot, sharpness)
    })

    @in_view = scene.camera.bounds(shot.screen)
  }
}

fn current_shot() -> Shot {
  screen = current_screen()
  target = session.camera_target(screen)
  Shot { screen, target, lag: session.lag(), is_paused: session.phase == :paused }
}

fn current_screen() -> Screen {
  (width, height) = Window.size()
  is_touch = Window.matches_media("(pointer: coarse)")
  Screen { width: F64(max(width, 1)), height: F64(max(height, 1)), is_touch }
}
