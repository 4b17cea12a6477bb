// Each bat's name and looks. Its nature is dealt afresh each season, so these give nothing away.
import ./rules/bats { Bat }

pub table Character | label: Str | fur: Literal | wing: Literal | ear_length: F64 | has_tuft: Bool {
  newcomer          | "You"      | "#f4c469"    | "#b57a35"     | 1.0             | true
  fig               | "Fig"      | "#b99af0"    | "#6c52a8"     | 1.15            | false
  mora              | "Mora"     | "#f29bb8"    | "#a85078"     | 0.9             | true
  pico              | "Pico"     | "#7fd6c8"    | "#35867f"     | 1.2             | false
  luna              | "Luna"     | "#dfe3f2"    | "#858cb0"     | 1.0             | false
  cacao             | "Cacao"    | "#c9977a"    | "#7c5140"     | 0.82            | false
  nettle            | "Nettle"   | "#b3d382"    | "#62823f"     | 1.1             | true
  indigo            | "Indigo"   | "#8bb4f5"    | "#4565ad"     | 0.92            | true
}

pub fn character(bat: Bat) -> Character { Character.all[bat] }

pub fn name(bat: Bat) -> Text { character(bat).label }

// Gives "Fig", "Fig and Mora", or "Fig, Mora and Pico".
pub fn names(group: [Bat]) -> Text {
  last = group.last() else return "nobody"
  if group.size == 1 { return name(last) }
  "{group[..group.size - 1].map(name).join(", ")} and {name(last)}"
}

expect [names([]), names([1]), names([1, 2, 3])] == ["nobody", "Fig", "Fig, Mora and Pico"]
