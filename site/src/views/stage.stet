// The canvas, and the loop that keeps it painted.
import browser
import ../device
import ../game
import ../hindsight
import ../paint/canvas
import ../playback
import ../scene/picture { Picture }
import ../scene/staging
import ./knots { Knots, WebKey }
import ./perches { Perches }

const roost_label = "Eight bats in the mouth of a cave, above a pasture and a forest"
const web_label = "A web of the season's gifts, with an arrow from each giver to each bat it fed"

pub view Stage() {
  <div class="stage">
    <div class="picture">
      <canvas
        role="img"
        aria-label={if hindsight.is_open { web_label } else { roost_label }}
        style.aspect-ratio={device.stage.width / device.stage.height}
        on.mount={await keep_painted(element)}
      ></canvas>
      if hindsight.is_open {
        <Knots/>
      } else if playback.awaited?.move is not some(:hunt(_) | :sup(_)) {
        <Perches now={game.shown}/>
      }
    </div>
    if hindsight.is_open and not device.is_sideways { <WebKey/> }
    if playback.awaited is not none {
      <button type="button" class="ghost small skip" on.click={playback.stop()}>"Skip"</button>
    }
  </div>
}

fn current_frame() -> Picture {
  if hindsight.is_open {
    return staging.looking_back(hindsight.nights, device.stage, hindsight.focus)
  }

  scene = playback.playing else return staging.at_rest(game.now, device.stage)
  scene.frame(device.stage, playback.seconds_played())
}

fn keep_painted(element: HTMLCanvasElement) {
  pen = element.get_context("2d") else return
  var painted: (Picture, F64)? = none
  loop {
    now = await Window.next_frame()
    clock = if device.prefers_stillness() { 0.0 } else { now / 1000.0 }
    frame = current_frame()
    was_wiped = fit_to_screen(element)
    if was_wiped or painted != (frame, clock) { canvas.paint(pen, frame, clock) }
    painted = (frame, clock)
  }
}

// Gives the canvas a pixel for each of the screen's, and returns whether that changed its size.
fn fit_to_screen(element: HTMLCanvasElement) -> Bool {
  across = F64(element.client_width) * min(window.device_pixel_ratio, 2.0)
  width = across.to_int_clamped(1, 4096)
  height = (F64(width) * device.stage.height / device.stage.width).to_int_clamped(1, 8192)
  if element.width == width and element.height == height { return false }
  element.width = width
  element.height = height
  true
}
