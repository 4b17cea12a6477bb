// Where each bead goes on its thread. Hollow beads may crowd together, but on a lit thread, one
// that spared a night or saved a life has a place of its own.
import ../rules/bats
import ../rules/recap { Upshot }
import ./layout { Layout }
import ./point { Area, Point }
import ./thread { Bead, Thread }

// These sizes are for a full-sized bat.
pub const knot_radius = 42.0
pub const bead_radius = 8.5
pub const star_radius = 21.0

// A bead whose middle came closer than this to another bat's portrait could look like that bat's.
const portrait_margin = 29.0

// A thread takes the first of these that leaves room for all its beads. Each has the radius of a
// star and of a round bead, and how far to the side of the thread they may hang.
table Fit | star: F64   | bead: F64   | reach: F64 {
  roomy   | star_radius | bead_radius | 9.0
  crowded | 12.0        | bead_radius | 30.0
  packed  | 9.0         | 6.0         | 60.0
}

// These are shares of a thread's length. The room is what lies between a portrait and the arrowhead
// on the shortest thread.
const middle = 0.47
const room = 0.5
const least_hollow_room = 0.1

// Beads are this far apart from middle to middle, which lets a little thread show between them. If
// they would then take more than a share of the thread, they close up. That share is less than the
// room, so that some is left for the beads that mattered.
const even_spacing = 22.0
const even_room = 0.42

// Two beads that mattered have to be the least gap apart. They're lined up with a wider one, so
// that most are free where they are, and needn't be moved.
const least_gap = 0.5
const wanted_gap = 1.5

// The ways that a bead may move, nearest first. x is along its thread and y is to its right. It
// can't go far to the left, where the thread that comes back is.
const nudges: List<Point> = list_nudges()

fn list_nudges() -> List<Point> {
  var all = List<Point>()
  for along in -30..=30 {
    for out in -4..=20 { all.push(Point(F64(along), F64(out)) * 3.0) }
  }

  all.sorted_by(it => it.x * it.x + it.y * it.y)
}

// This strings one thread after another, and remembers what the later ones have to keep clear of.
pub type Stringer { stage: Layout, words: List<Area>, taken: List<Bead> = [] }

pub fn Stringer.new(stage: Layout) -> Stringer { Stringer { stage, words: stage.words() } }

// Makes the beads for a thread that has none yet.
pub fn Stringer.string(edit self, thread: Thread, upshots: [Upshot]) -> List<Bead> {
  claim result.map(it => it.upshot) == upshots

  if thread.is_lit {
    for fit in Fit.all {
      beads = @set_apart(thread, @line_up(thread, upshots, fit), fit.reach) else continue
      @taken += beads.filter(it => thread.stands_out(it))
      return beads
    }
  }

  // A lit thread only gets here with more beads that mattered than a season can make.
  @line_up(thread, upshots, :roomy)
}

fn Stringer.radius(self, upshot: Upshot, fit: Fit) -> F64 {
  @stage.bat_scale * (if upshot == :saved_life { fit.star } else { fit.bead })
}

// The beads gather at the middle, in order, and if there are many, the hollow ones are squeezed
// first. What each wants is a share of the thread's length.
fn Stringer.line_up(self, thread: Thread, upshots: [Upshot], fit: Fit) -> List<Bead> {
  claim result.map(it => it.upshot) == upshots

  length = thread.length()
  step = min(even_spacing / length, even_room / F64(upshots.size))
  wants = upshots.map(upshot => {
    if not upshot.mattered { return step }
    max(step, (2.0 * @radius(upshot, fit) + wanted_gap) / length)
  })

  hollow_want = step * F64(upshots.count(it => not it.mattered))
  other_want = wants.sum() - hollow_want
  hollow_room = min(hollow_want, max(room - other_want, least_hollow_room))
  other_room = min(other_want, room - hollow_room)

  var edge = middle - (hollow_room + other_room) / 2.0, beads = List<Bead>()
  for index, upshot in upshots {
    squeeze = if upshot.mattered { other_room / other_want } else { hollow_room / hollow_want }
    share = edge + wants[index] * squeeze / 2.0
    beads.push(Bead { upshot, radius: @radius(upshot, fit), share, at: thread.path.at(share) })
    edge += wants[index] * squeeze
  }

  beads
}

// Moves each bead that mattered to the nearest free place, if there's one for each.
fn Stringer.set_apart(self, thread: Thread, take beads: List<Bead>, reach: F64) -> List<Bead>? {
  claim if result is some(moved) {
    moved.map(it => it.upshot) == (old beads).map(it => it.upshot)
  }

  var taken = copy @taken

  // The stars go first, since the smaller beads can fit between them.
  for kind in [Upshot.saved_life, :spared_night] {
    for edit bead in beads {
      if bead.upshot != kind { continue }
      bead = try @nearest_free(thread, bead, reach, taken)
      taken.push(bead)
    }
  }

  beads
}

fn Stringer.nearest_free(self, thread: Thread, bead: Bead, reach: F64, taken: [Bead]) -> Bead? {
  (path, length) = (thread.path, thread.length())
  right = Point(path.from.y - path.to.y, path.to.x - path.from.x) / length
  for nudge in nudges {
    share = bead.share + nudge.x / length
    if nudge.y.abs() > reach or (share - middle).abs() > room / 2.0 { continue }
    at = path.at(share) + right * nudge.y
    if taken.any(it => at.distance_to(it.at) < bead.radius + it.radius + least_gap) { continue }
    if @is_in_sight(thread, at, bead.radius) { return Bead { ..bead, share, at } }
  }

  none
}

fn Stringer.is_in_sight(self, thread: Thread, at: Point, radius: F64) -> Bool {
  is_clear_of_portraits = bats.all.all(bat => {
    is_own = bat == thread.from or bat == thread.to
    margin = if is_own { radius } else { portrait_margin * @stage.bat_scale }
    at.distance_to(@stage.knot(bat)) >= knot_radius * @stage.bat_scale + margin
  })

  is_clear_of_portraits
    and @words.all(area => at.distance_to(area.nearest_to(at)) >= radius)
    and radius <= at.x <= @stage.width - radius
    and radius <= at.y <= @stage.height - radius
}
