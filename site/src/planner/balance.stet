// Says whether some pins can meet some needs, without trying to pair them up.
//
// Pins overlap in what they can do, so counting each ability by itself isn't enough. By Hall's
// marriage theorem, they can be paired just when, for every set of abilities, the pins that have
// one of them are at least as many as the needs for one of them.
import ../rules/boards { Ability }

const set_count = 1 << Ability.all.size

// `spare` has that difference for each set of abilities, whose index has a bit for each member.
pub type Balance { spare: List<Int> }

pub fn Balance.new() -> Balance { Balance { spare: List.filled(set_count, 0) } }

pub fn Balance.add_pin(edit self, abilities: [Ability]) { @adjust(abilities, 1) }

pub fn Balance.remove_pin(edit self, abilities: [Ability]) { @adjust(abilities, -1) }

pub fn Balance.add_need(edit self, ability: Ability, count: Int = 1) { @adjust([ability], -count) }

pub fn Balance.remove_need(edit self, ability: Ability) { @adjust([ability], 1) }

fn Balance.adjust(edit self, abilities: [Ability], change: Int) {
  members = set_of(abilities)
  for set in 0..set_count {
    if (set & members) != 0 { @spare[set] += change }
  }
}

pub fn set_of(abilities: [Ability]) -> Int {
  var members = 0
  for ability in abilities { members = members | bit(ability) }
  members
}

fn bit(ability: Ability) -> Int { 1 << Int(ability) }

pub fn Balance.add(edit self, other: Balance) {
  for set in 0..set_count { @spare[set] += other.spare[set] }
}

// How many needs would be left without a pin, in the best pairing.
pub fn Balance.shortfall(self) -> Int { -(@spare.min() else 0) }

// The same, if the pins and needs of `other` were added.
pub fn Balance.shortfall_with(self, other: Balance) -> Int {
  var least = 0
  for set in 0..set_count { least = min(least, @spare[set] + other.spare[set]) }
  -least
}

// The most inputs that could be needed too, beside these scans, with no shortfall. It's negative if
// there would be one anyway.
pub fn Balance.spare_inputs(self, scans: Int) -> Int {
  var most = Int.max_value()
  for set in 0..set_count {
    left = @spare[set] - if (set & bit(:scan)) != 0 { scans } else { 0 }
    if left < 0 { return left }
    if (set & bit(:input)) != 0 { most = min(most, left) }
  }

  most
}
