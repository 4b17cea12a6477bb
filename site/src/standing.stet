// How you stand with a neighbor, and why, in words.
import ./rules/dealings { Dealings }

pub table Attitude | label: Str               | hearts: Int {
  resentful        | "resents you"            | -2
  doubtful         | "doubts you"             | -1
  neutral          | "is indifferent to you"  | 0
  warm             | "is warming to you"      | 1
  friendly         | "counts you as a friend" | 2
  devoted          | "is devoted to you"      | 3
}

pub fn attitude(opinion: Dealings) -> Attitude {
  match opinion.trust() {
    -3..=-1 => :doubtful
    0 => :neutral
    1..=4 => :warm
    5..=9 => :friendly
    else => if opinion.trust() > 0 { :devoted } else { :resentful }
  }
}

pub data Memory { key text: Text, count: Int, is_fond: Bool }

pub fn of_you(opinion: Dealings) -> List<Memory> {
  credit = opinion.credit
  [
    Memory { text: "You answered its plea", count: opinion.favors, is_fond: true },
    Memory { text: "You gave it a present", count: opinion.presents, is_fond: true },
    Memory { text: "You fed another beggar", count: opinion.kindnesses, is_fond: true },
    Memory { text: "You kept a promise to it", count: credit.kept, is_fond: true },
    Memory { text: "It fed you", count: opinion.debts, is_fond: false },
    Memory { text: "You had plenty while it begged", count: opinion.snubs, is_fond: false },
    Memory { text: "You begged suspiciously often", count: opinion.doubts, is_fond: false },
    Memory { text: "You lied about your hunger", count: opinion.lies, is_fond: false },
    Memory { text: "You broke a promise to it", count: credit.broken, is_fond: false },
    Memory {
      text: "You broke a promise to another",
      count: credit.broken_to_others,
      is_fond: false,
    },
  ].filter(memory => memory.count > 0)
}

pub fn of_neighbor(opinion: Dealings) -> List<Memory> {
  [
    Memory { text: "It answered your plea", count: opinion.favors, is_fond: true },
    Memory { text: "It gave you a present", count: opinion.presents, is_fond: true },
    Memory { text: "It fed another beggar", count: opinion.kindnesses, is_fond: true },
    Memory { text: "It had plenty while you begged", count: opinion.snubs, is_fond: false },
    Memory { text: "It begged suspiciously often", count: opinion.doubts, is_fond: false },
    Memory { text: "It lied about its hunger", count: opinion.lies, is_fond: false },
  ].filter(memory => memory.count > 0)
}
