// The gifts from one bat to another, as the web draws them.
import ../rules/bats { Bat }
import ../rules/recap { Upshot }
import ./point { Curve, Point }

// A bead is one portion. It's tied on at a share of its thread's length, and if it has no room
// there, it hangs beside the thread on a stalk.
pub data Bead { upshot: Upshot, radius: F64, share: F64, at: Point }

pub data Thread { from: Bat, to: Bat, path: Curve, is_lit: Bool, beads: List<Bead> = [] }

pub fn Thread.length(self) -> F64 { @path.from.distance_to(@path.to) }

// Such a bead has a place of its own, and nothing is painted over it.
pub fn Thread.stands_out(self, bead: Bead) -> Bool { @is_lit and bead.upshot.mattered }
