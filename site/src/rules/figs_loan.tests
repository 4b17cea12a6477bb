// Most tests of loans share this season. Fig will lend to you on night 2, and its loan is then due
// on night 5. You catch nothing that night, in fog, and nothing on night 6.
import ./script { Script, fig }

// This is the page's warning on the due night.
pub const breaks_promise = "This breaks your promise to Fig, if you both see dawn."

pub fn first_dusk() -> Script { Script(1_000_000_153) }

// Nobody comes on night 2, when Fig holds 2 and Nettle has just fed Indigo.
pub fn unfed() -> Script { first_dusk().until(2, :supper) }

pub fn owing_fig() -> Script { first_dusk().borrow(2, fig) }
