// The web of gifts. It has a thread from each giver to each bat it fed, and a bead for each
// portion.
import ../rules/bats { Bat }
import ../rules/night { Night, Worth }
import ../rules/recap
import ./layout { Layout }
import ./point { Curve, Point }

pub data Knot { bat: Bat, at: Point, is_alive: Bool }
pub data Thread { from: Bat, to: Bat, path: Curve, beads: List<Worth> }

// The threads that touch the focus are lit, and the rest are dimmed.
pub data Web { knots: List<Knot>, threads: List<Thread>, focus: Bat }

pub fn weave(nights: [Night], stage: Layout, focus: Bat) -> Web {
  var threads = List<Thread>()
  for from in bats.all {
    for to in bats.all {
      beads = recap.gifts_between(nights, from, to)
      if beads.is_empty() { continue }
      threads.push(Thread { from, to, path: bowed(stage.knot(from), stage.knot(to)), beads })
    }
  }

  dead = nights.flat_map(it => it.deaths)
  knots = bats.all.map(bat => Knot { bat, at: stage.knot(bat), is_alive: not dead.has(bat) })
  Web { knots, threads, focus }
}

// Each thread bows to its own right, which keeps it clear of the one that comes back.
fn bowed(from: Point, to: Point) -> Curve {
  span = to - from
  Curve(from, to, Point(-span.y, span.x) * (44.0 / span.x.hypot(span.y)))
}

pub fn Web.is_lit(self, thread: Thread) -> Bool { thread.from == @focus or thread.to == @focus }

pub fn Thread.length(self) -> F64 { (@path.to.x - @path.from.x).hypot(@path.to.y - @path.from.y) }

// The beads gather at the middle, and crowd together if there are many.
pub fn Thread.bead_place(self, index: Int) -> Point {
  step = min(22.0 / @length(), 0.42 / F64(@beads.size))
  @path.at(0.47 + step * (F64(index) - F64(@beads.size - 1) / 2.0))
}
