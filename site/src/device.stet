// What the page needs to know about the screen that it's on.
import ./scene/layout { Layout }

pub var stage = fitting_layout()

fn fitting_layout() -> Layout {
  if Window.size().0 < 640 { :narrow } else { :wide }
}

task follow_window {
  loop {
    await Window.wait_for(["resize"])
    @stage = fitting_layout()
  }
}

pub fn prefers_stillness() -> Bool { Window.matches_media("(prefers-reduced-motion: reduce)") }
