// What the page needs to know about the screen that it's on.
import ./scene/layout { Layout }

var size = Window.size()

// A phone that's held sideways has the stage on the left, and everything else beside it.
pub live is_sideways = @size.0 >= 560 and @size.1 < 500

pub live stage: Layout = if @size.0 < 640 or @is_sideways { :narrow } else { :wide }

task follow_window {
  loop {
    await Window.wait_for(["resize"])
    @size = Window.size()
  }
}

pub fn prefers_stillness() -> Bool { Window.matches_media("(prefers-reduced-motion: reduce)") }
