// The web of gifts. It has a thread from each giver to each bat it fed, and a bead for each
// portion.
import ../rules/bats { Bat, bat_count }
import ../rules/night { Night }
import ../rules/recap { TracedNight }
import ./layout { Layout }
import ./point { Curve, Point }
import ./stringing { Stringer }
import ./thread { Thread }

pub data Knot { bat: Bat, at: Point, is_alive: Bool }

// The threads that touch the focus are lit, and the rest are dimmed.
pub data Web { knots: List<Knot>, threads: List<Thread>, focus: Bat }

spec fn thread_count(threads: [Thread], from: Bat, to: Bat) -> Int {
  threads.count(it => it.from == from and it.to == to)
}

spec fn has_fed(nights: [TracedNight], from: Bat, to: Bat) -> Bool {
  not recap.portions_between(nights, from, to).is_empty()
}

pub fn weave(nights: [Night], stage: Layout, focus: Bat) -> Web {
  spec settled = recap.in_hindsight(nights)

  // A thread's beads are just the gifts between its two bats, and no gift lacks a thread.
  claim every thread in result.threads {
    not thread.beads.is_empty()
      and thread.beads.map(it => it.upshot)
        == recap.portions_between(settled, thread.from, thread.to)
  }

  claim every from: Bat {
    every to: Bat {
      thread_count(result.threads, from, to) == Int(has_fed(settled, from, to))
    }
  }

  // The bats that are shown as dead are just those that have starved.
  claim result.knots.size == bat_count and every bat: Bat {
    result.knots[bat].bat == bat
      and result.knots[bat].is_alive != nights.any(it => it.deaths.has(bat))
  }

  traced = recap.in_hindsight(nights)
  var threads = List<Thread>(), stringer = Stringer(stage)
  for from in 0..bat_count {
    for to in 0..bat_count {
      invariant every a: Bat {
        every b: Bat {
          is_done = a < from or (a == from and b < to)
          thread_count(threads, a, b) == Int(is_done and has_fed(traced, a, b))
        }
      }

      upshots = recap.upshots_between(traced, from, to)
      if upshots.is_empty() { continue }
      bare = Thread { from, to, path: bowed(stage, from, to), is_lit: from == focus or to == focus }
      threads.push(Thread { ..bare, beads: stringer.string(bare, upshots) })
    }
  }

  dead = nights.flat_map(it => it.deaths)
  knots = bats.all.map(bat => Knot { bat, at: stage.knot(bat), is_alive: not dead.has(bat) })
  Web { knots, threads, focus }
}

// Each thread bows to its own right, which keeps it clear of the one that comes back. One that
// passes other bats also sags toward the middle of the ring, which keeps it clear of them.
fn bowed(stage: Layout, from: Bat, to: Bat) -> Curve {
  (start, end) = (stage.knot(from), stage.knot(to))
  span = end - start
  bow = Point(-span.y, span.x) * (44.0 / span.x.hypot(span.y))
  inward = (Point(stage.width, stage.height) - start - end) / 2.0
  passes_others = 1 < (from - to).abs() < bat_count - 1
  Curve(start, end, if passes_others { bow + inward * 0.35 } else { bow })
}
