// The keyboard's shortcuts.
import widgets/shortcuts { Command }
import ./rules/season { Move }

pub type Action = play(Move) | skip | help

pub const all: List<Command<Action>> = [
  Command { id: Action.play(:hunt(:pasture)), label: "Roll the safe dice", keys: "s" },
  Command { id: Action.play(:hunt(:forest)), label: "Roll the risky dice", keys: "r" },
  Command { id: Action.play(:beg), label: "Beg", keys: "b" },
  Command { id: Action.play(:settle), label: "Done sharing", keys: "d" },
  Command { id: Action.play(:sup(:modest)), label: "Eat and sleep", keys: "e" },
  Command { id: Action.play(:sup(:feast)), label: "Feast", keys: "f" },
  Command { id: Action.skip, label: "Skip an animation", keys: "escape" },
  Command { id: Action.help, label: "How to play", keys: "?" },
]
