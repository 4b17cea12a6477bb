// Where each bead goes on its thread. Hollow beads may crowd together, but on a lit thread, one
// that spared a night or saved a life has a place of its own.
import ../rules/bats { Bat }
import ../rules/night { Worth }
import ./layout { Layout }
import ./point { Area, Curve, Point }

// These sizes are for a full-sized bat.
pub const knot_radius = 42.0
pub const bead_radius = 8.5
pub const star_radius = 21.0

// A bead whose middle came closer than this to another bat's portrait could look like that bat's.
const portrait_margin = 29.0

// A thread takes the first of these that leaves room for all its beads. Each has the radius of a
// star and of a round bead, and how far to the side of the thread they may hang.
table Fit | star: F64   | bead: F64   | reach: F64 {
  roomy   | star_radius | bead_radius | 9.0
  crowded | 12.0        | bead_radius | 30.0
  packed  | 9.0         | 6.0         | 60.0
}

// These are shares of a thread's length. The room is what lies between a portrait and the arrowhead
// on the shortest thread.
const middle = 0.47
const room = 0.5
const least_hollow_room = 0.1

// The stalk is a point on the thread. A bead that has no room there hangs beside it.
pub data Place { at: Point, stalk: Point, radius: F64 }

// The ways that a bead may move, nearest first. x is along its thread and y is to its right. It
// can't go far to the left, where the thread that comes back is.
const nudges: List<Point> = list_nudges()

fn list_nudges() -> List<Point> {
  var all = List<Point>()
  for along in -30..=30 {
    for out in -4..=20 { all.push(Point(F64(along), F64(out)) * 3.0) }
  }

  all.sorted_by(it => it.x * it.x + it.y * it.y)
}

pub data Strand { from: Bat, to: Bat, path: Curve, beads: [Worth] }

fn Strand.length(self) -> F64 { @path.from.distance_to(@path.to) }

// This strings one thread after another, and remembers what the later ones have to keep clear of.
pub type Stringer { stage: Layout, words: List<Area>, taken: List<Place> = [] }

pub fn Stringer.new(stage: Layout) -> Stringer { Stringer { stage, words: stage.words() } }

pub fn Stringer.string(edit self, strand: Strand, is_lit: Bool) -> List<Place> {
  if is_lit {
    for fit in Fit.all {
      places = @set_apart(strand, fit) else continue
      for index, place in places {
        if strand.beads[index] != :extra { @taken.push(place) }
      }

      return places
    }
  }

  // A lit thread only gets here with more beads that mattered than a season can make.
  @line_up(strand, :roomy).map(it => it.1)
}

// The beads gather at the middle, in order, and if there are many, the hollow ones are squeezed
// first. Each place comes with how far along the thread it is.
fn Stringer.line_up(self, strand: Strand, fit: Fit) -> List<(F64, Place)> {
  radii = strand.beads.map(it => @stage.bat_scale * (if it == :life { fit.star } else { fit.bead }))
  step = min(22.0 / strand.length(), 0.42 / F64(strand.beads.size))
  wants = List.filled_by(radii.size, index => {
    if strand.beads[index] == :extra { return step }
    max(step, (2.0 * radii[index] + 1.5) / strand.length())
  })

  hollow_want = step * F64(strand.beads.count(it => it == :extra))
  other_want = wants.sum() - hollow_want
  hollow_room = min(hollow_want, max(room - other_want, least_hollow_room))
  other_room = min(other_want, room - hollow_room)

  var edge = middle - (hollow_room + other_room) / 2.0, line = List<(F64, Place)>()
  for index, worth in strand.beads {
    squeeze = if worth == :extra { hollow_room / hollow_want } else { other_room / other_want }
    share = edge + wants[index] * squeeze / 2.0
    at = strand.path.at(share)
    line.push((share, Place { at, stalk: at, radius: radii[index] }))
    edge += wants[index] * squeeze
  }

  line
}

// Moves each bead that mattered to the nearest free place, if there's one for each.
fn Stringer.set_apart(self, strand: Strand, fit: Fit) -> List<Place>? {
  line = @line_up(strand, fit)
  var places = line.map(it => it.1), taken = copy @taken

  // The stars go first, since the smaller beads can fit between them.
  for kind in [Worth.life, :supper] {
    for index, (share, place) in line {
      if strand.beads[index] != kind { continue }
      places[index] = try @nearest_free(strand, share, place.radius, fit.reach, taken)
      taken.push(places[index])
    }
  }

  places
}

fn Stringer.nearest_free(
  self,
  strand: Strand,
  wanted: F64,
  radius: F64,
  reach: F64,
  taken: [Place],
) -> Place? {
  (path, length) = (strand.path, strand.length())
  right = Point(path.from.y - path.to.y, path.to.x - path.from.x) / length
  for nudge in nudges {
    share = wanted + nudge.x / length
    if nudge.y.abs() > reach or (share - middle).abs() > room / 2.0 { continue }
    stalk = path.at(share)
    at = stalk + right * nudge.y
    if taken.any(it => at.distance_to(it.at) < radius + it.radius + 0.5) { continue }
    if @is_in_sight(strand, at, radius) { return Place { at, stalk, radius } }
  }

  none
}

fn Stringer.is_in_sight(self, strand: Strand, at: Point, radius: F64) -> Bool {
  is_clear_of_portraits = bats.all.all(bat => {
    is_own = bat == strand.from or bat == strand.to
    margin = if is_own { radius } else { portrait_margin * @stage.bat_scale }
    at.distance_to(@stage.knot(bat)) >= knot_radius * @stage.bat_scale + margin
  })

  is_clear_of_portraits
    and @words.all(area => at.distance_to(area.nearest_to(at)) >= radius)
    and radius <= at.x <= @stage.width - radius
    and radius <= at.y <= @stage.height - radius
}
