// Paints a whole frame, from the back to the front.
import browser
import ../scene/picture { Picture }
import ./bat
import ./cave
import ./food
import ./land
import ./pen { Pen }
import ./sky
import ./threads

// The clock is in seconds, and drives only idle movement, such as blinking and rain.
pub fn paint(pen: Pen, frame: Picture, clock: F64) {
  scale = F64(pen.canvas.width) / frame.layout.width
  pen.set_transform(scale, 0, 0, scale, 0, 0)
  sky.paint(pen, frame, clock)
  if frame.web is some(web) { return threads.paint(pen, web, frame.layout, clock) }

  land.paint(pen, frame.layout, clock)
  sky.paint_air(pen, frame, clock)
  cave.paint(pen, frame.layout, clock)
  for actor in frame.actors { bat.paint(pen, actor, clock) }
  for die in frame.dice { food.paint_die(pen, die) }
  if frame.parcel is some(parcel) { food.paint_parcel(pen, parcel) }
}
