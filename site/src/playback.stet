// The cutscene that's playing, if there is one.
import ./device
import ./scene/cutscene { Cutscene }
import ./sound

pub var playing: Cutscene? = none
var started = Clock.monotonic()

// The page waits for every cutscene but that of your own gift, which has no outcome to spoil.
pub live awaited = if @playing?.move is some(:give(_)) { none } else { @playing }

pub action start(scene: Cutscene) {
  restart if running

  @playing = if device.prefers_stillness() { none } else { scene }
  @started = Clock.monotonic()
  sound.play(scene.cues())
  await sleep(cutscene.duration(scene.length()))
  @playing = none
}

pub fn stop() {
  start.stop()
  sound.play.stop()
  @playing = none
}

pub fn seconds_played() -> F64 { F64((Clock.monotonic() - @started).ms()) / 1000.0 }
