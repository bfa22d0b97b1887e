// The free pins that a panel may draw on, and the choice of which to use.
import ../rules/boards { Ability, Connector, ConnectorId, Pin }
import ./balance { Balance }

pub data FreePin { pin: Pin, abilities: List<Ability> }

// A connector that no panel has plugged into. `worth` is how much is given up by taking it, and
// `demand` counts the earlier tries that ran out of pins like its own.
pub data Socket {
  id: ConnectorId,
  pins: List<FreePin>,
  balance: Balance,
  worth: Int,
  demand: Int = 0,
  likeness: Text,  // It's the same for sockets that have the same id and the same kinds of pin.
}

pub fn Socket.new(connector: Connector) -> Socket {
  pins = pins_of(connector)
  kinds = connector.pins.map(abilities => "{balance.set_of(abilities)}").join(",")
  Socket {
    id: connector.id,
    pins,
    balance: balance_of(pins),
    worth: pins.sum(worth_of),
    likeness: "{Int(connector.id)}:{kinds}",
  }
}

pub fn pins_of(connector: Connector) -> List<FreePin> {
  List.filled_by(connector.pins.size, index => FreePin {
    pin: connector.pin(index),
    abilities: connector.pins[index],
  })
}

pub fn balance_of(pins: [FreePin]) -> Balance {
  var balance = Balance()
  for free in pins { balance.add_pin(free.abilities) }
  balance
}

// Most pins can read a switch, so the other abilities are the ones to leave for later panels.
fn worth_of(free: FreePin) -> Int {
  free.abilities.sum(ability => if ability is :input | :scan { 1 } else { 3 })
}

// Returns the positions of a few sockets that make up the shortfall, or none if all of them don't.
pub fn choose(sockets: [Socket], short: Balance) -> List<Int>? {
  var chosen = List<Int>(), balance = copy short
  while balance.shortfall() > 0 {
    others = List.filled_by(sockets.size, at => Int(at)).filter(at => not chosen.has(at))
    best = try others.min_by(
      at => (balance.shortfall_with(sockets[at].balance), sockets[at].demand, sockets[at].worth)
    )
    chosen.push(best)
    balance.add(sockets[best].balance)
  }

  // A later choice may have made an earlier one needless.
  for at in copy chosen {
    var without = copy short
    for other in chosen {
      if other != at { without.add(sockets[other].balance) }
    }

    if without.shortfall() == 0 { chosen.retain(other => other != at) }
  }

  chosen.sorted()
}

// Gives each need in turn the plainest pin that leaves enough for the rest. There has to be a way.
pub fn hand_out(pins: [FreePin], needs: [Ability]) -> List<Pin> {
  var left = pins.sorted_by(worth_of), balance = balance_of(pins), given = List<Pin>()
  for need in needs { balance.add_need(need) }
  for need in needs {
    balance.remove_need(need)
    at = left.find_where(free => free.abilities.has(need) and can_spare(balance, free))
      else panic("there are too few pins for these needs")
    balance.remove_pin(left[at].abilities)
    given.push(left.remove(at).pin)
  }

  given
}

fn can_spare(balance: Balance, free: FreePin) -> Bool {
  var after = copy balance
  after.remove_pin(free.abilities)
  after.shortfall() == 0
}
