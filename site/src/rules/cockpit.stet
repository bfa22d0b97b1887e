// A cockpit and its wiring. Other files can change one only through the methods here, so the claims
// on the type hold whatever the planner proposes and whatever the page's handlers do.
import json { Json }
import ./boards { Ability, Board, ConnectorId, Pin }
import ./checks { Objection }
import ./choices { Chosen }
import ./connections { Connection }
import ./controls { ControlId, Lead }
import ./move_proofs
import ./moves { Move }
import ./orders { Order }
import ./parts { Ambiguity, Parts }
import ./prices { PriceList }
import ./promises
import ./swaps { Swap }

pub type Cockpit {
  pub readonly parts: Parts,
  pub readonly connections: List<Connection>,
  // It's none while it's the starting list, which then takes no room in the browser.
  own_prices: PriceList? = none,
}
  claim every connection in @connections { promises.has_right_pins(@parts, connection) }
  // allow(slow-guard): Even a large cockpit has only a thousand or so connections.
  claim every later in 0..@connections.size {
    every earlier in 0..later {
      promises.get_along(@parts, @connections[later], @connections[earlier])
    }
  }
  claim every board in @parts.boards { promises.is_within_limit(@parts, @connections, board) }
  // A file is tested by the first of these, which is quick, and the second follows from it.
  claim @parts.ambiguity() is none
  claim promises.is_unambiguous(@parts)
  claim every method except [unsolder] { promises.keeps_soldered(old self, self) }
  claim every method except [change_prices, apply] { @own_prices == old @own_prices }

pub Cockpit is Json

pub type Refusal =
  | ambiguous(Ambiguity)
  | design_name_taken(Text)
  | cannot_connect(Connection, Objection)
  | disturbs_soldered(Connection, Objection)
  | swaps_soldered(Connection, Swap)
  | moves_soldered(Connection)
  | splits_connector(Connection, ConnectorId, staying: List<Connection>)
  | no_other_panel
  | not_as_chosen(Chosen)
  | outdated(name: Text)
  | outdated_tick(name: Text)
  | out_of_ids
  | overtaken  // The cockpit is no longer the one that the builder saw.
  | no_room    // Saving would write over a text that can't be read.

// The changes that leave what's soldered alone.
pub type Edit =
  | revise(Parts)
  | rewire(List<Connection>)
  | rewire_control(ControlId, wanted: List<Connection>, displaces: Bool)
  | move_controls(Move)
  | solder(List<Lead>)
  | change_prices(prices.Change)
  | buy(Order)

pub fn Cockpit.new(parts: Parts) -> Cockpit {
  claim succeeds == promises.is_unambiguous(parts)
  claim if succeeds { result.parts == parts and result.connections.is_empty() }

  if parts.ambiguity() is some(found) { fail Refusal.ambiguous(found) }
  Cockpit { parts, connections: [] }
}

pub fn Cockpit.empty() -> Cockpit {
  Cockpit(Parts {}) catch _ { panic("an empty list repeats nothing") }
}

pub fn Cockpit.apply(edit self, change: Edit) {
  match change {
    :revise(revised) => @revise(revised)
    :rewire(wanted) => @rewire(wanted)
    :rewire_control(control, wanted, displaces) => @rewire_control(control, wanted, displaces)
    :move_controls(wanted) => @move_controls(wanted)
    :solder(leads) => @solder(leads)
    :change_prices(wanted) => @change_prices(wanted)
    :buy(order) => @buy(order)
  }
}

pub fn Cockpit.price_list(self) -> PriceList { @own_prices else PriceList.starting() }

pub fn Cockpit.change_prices(edit self, change: prices.Change) {
  claim @parts == old @parts and @connections == old @connections
  claim if fails { identical(self, old self) }

  changed = @price_list().after(change, @parts)
  @own_prices = if changed == PriceList.starting() { none } else { changed }
}

// Makes the connection, or returns why it can't be made.
fn Cockpit.connect(edit self, wanted: Connection) -> Objection? {
  claim result == checks.objection(@parts, old @connections, wanted)
  claim (result is none) == promises.is_sound(@parts, old @connections + [wanted])
  claim @parts == old @parts
  claim @connections == if result is none { old @connections + [wanted] } else { old @connections }

  if checks.objection(@parts, @connections, wanted) is some(found) { return found }
  @connections.push(wanted)
  none
}

// Makes each of these that still fits when its turn comes.
fn Cockpit.connect_what_fits(edit self, wanted: [Connection]) {
  claim @parts == old @parts
  claim @connections.starts_with(old @connections)
  claim every made in @connections { (old @connections).has(made) or wanted.has(made) }
  claim drops_only_misfits(wanted, self)

  for at, connection in wanted {
    // One that didn't fit at its turn still doesn't, since connections are only added.
    invariant drops_only_misfits(wanted[..at], self)

    prove every earlier in wanted[..at] {
      if promises.is_sound(@parts, @connections + [connection] + [earlier]) {
        promises.is_sound(@parts, @connections + [earlier])
      }
    } by {
      promises.stays_unsound(@parts, @connections, connection, earlier)
    }

    _ = @connect(connection)
  }
}

// Each of `wanted` is in the cockpit, unless adding it would break a rule.
spec fn drops_only_misfits(wanted: [Connection], cockpit: Cockpit) -> Bool {
  every made in wanted {
    cockpit.connections.has(made)
      or not promises.is_sound(cockpit.parts, cockpit.connections + [made])
  }
}

// Changes the parts. Planned connections that no longer fit are dropped, but if a soldered one
// wouldn't fit, or would join other parts than it did, nothing changes.
pub fn Cockpit.revise(edit self, revised: Parts) {
  spec fixed = (old @connections).filter(it => it.is_soldered)
  claim succeeds
    == (promises.is_unambiguous(revised)
      and promises.is_sound(revised, fixed)
      and every made in fixed { promises.means_the_same(old @parts, revised, made) })
  claim if fails { identical(self, old self) } else { @parts == revised }
  claim every connection in @connections { (old @connections).has(connection) }
  claim @connections.filter(it => it.is_soldered) == fixed
  claim drops_only_misfits(old @connections, self)

  var next = Cockpit(revised)
  soldered = @soldered()
  prove soldered == fixed
  for at, connection in soldered {
    invariant next.parts == revised and next.connections == soldered[..at]
    invariant every done in 0..at { promises.means_the_same(@parts, revised, soldered[done]) }

    proof promises.start_is_sound(revised, soldered[..at] + [connection], soldered[at + 1..])
    prove soldered[..at] + [connection] + soldered[at + 1..] == soldered
    if next.connect(connection) is some(found) { fail Refusal.disturbs_soldered(connection, found) }
    if swaps.find(@parts, revised, connection) is some(found) {
      fail Refusal.swaps_soldered(connection, found)
    }
  }

  prove every made in @connections { not made.is_soldered or soldered.has(made) }
  prove every made in soldered { promises.means_the_same(@parts, revised, made) }
  next.connect_what_fits(@planned())
  self = Cockpit { ..next, own_prices: @own_prices }
}

// Replaces all that isn't soldered. If any of `wanted` can't be made, nothing changes.
pub fn Cockpit.rewire(edit self, wanted: [Connection]) {
  spec fixed = (old @connections).filter(it => it.is_soldered)
  claim succeeds == promises.is_sound(old @parts, fixed + wanted)
  claim if fails { identical(self, old self) } else { @connections == fixed + wanted }
  claim @parts == old @parts

  var next = Cockpit(@parts)
  all = @soldered() + wanted
  for at, connection in all {
    invariant next.parts == @parts and next.connections == all[..at]

    proof promises.start_is_sound(@parts, all[..at] + [connection], all[at + 1..])
    prove all[..at] + [connection] + all[at + 1..] == all
    if next.connect(connection) is some(found) { fail Refusal.cannot_connect(connection, found) }
  }

  self = Cockpit { ..next, own_prices: @own_prices }
}

// Replaces one control's connections, apart from any that are soldered. Planned connections that
// are in the way are dropped if it `displaces` them, and otherwise it's refused.
pub fn Cockpit.rewire_control(
  edit self,
  control: ControlId,
  wanted: [Connection],
  displaces: Bool,
) {
  spec fixed = (old @connections).filter(it => it.is_soldered)
  spec rest = (old @connections).filter(it => not it.is_soldered and it.lead.control != control)
  claim succeeds
    == promises.is_sound(old @parts, if displaces { fixed + wanted } else { fixed + rest + wanted })
  claim if fails { identical(self, old self) }
  claim @parts == old @parts

  // The control gets just what was asked for, and other controls lose only what's in its way.
  claim if succeeds {
    every made in wanted { @connections.has(made) }
  }

  claim if succeeds {
    every made in @connections { (fixed + rest + wanted).has(made) }
  }

  claim drops_only_misfits(rest, self)
  claim if not displaces {
    every made in rest { @connections.has(made) }
  }

  others = @connections.filter(it => not it.is_soldered and it.lead.control != control)
  if not displaces { return @rewire(others + wanted) }
  @rewire(wanted)
  @connect_what_fits(others)
}

// Moves all of the ticked controls, with their pins, or none of them.
pub fn Cockpit.move_controls(edit self, wanted: Move) {
  claim succeeds
    == (promises.is_as_seen(old self, wanted)
      and promises.comes_away(old @connections, wanted)
      and promises.names_are_free(old @parts, wanted))
  claim if fails { identical(self, old self) }
  claim @parts.boards == (old @parts).boards and @parts.name == (old @parts).name
  claim if succeeds { promises.are_moved(old @parts, @parts, wanted) }

  // Every connection keeps its pins and its mark, and there are no others.
  claim if succeeds {
    is_permutation(@connections, (old @connections).map(made => promises.carried(made, wanted)))
  }

  // No control is lost, and the type's claims say that none is listed twice.
  claim every panel in (old @parts).panels {
    every control in panel.controls {
      any now in @parts.panels { now.controls.has(control) }
    }
  }

  // One that wasn't ticked keeps its panel and its connections.
  claim every at, panel in (old @parts).panels {
    every control in panel.controls {
      promises.is_ticked(wanted, control.id) or @parts.panels[at].controls.has(control)
    }
  }

  claim every made: Connection {
    promises.is_ticked(wanted, made.lead.control)
      or @connections.has(made) == (old @connections).has(made)
  }

  wanted.check_is_current(self)
  wanted.check_wiring(@connections)
  var next = copy self
  revised = wanted.parts_after(@parts)
  proof move_proofs.keeps_ids_apart(@parts, revised, wanted)
  proof move_proofs.keeps_names_apart(@parts, revised, wanted)
  proof move_proofs.stays_sound(self, revised, wanted)
  next.revise(revised)
  prove next.connections.filter(it => it.is_soldered) == @connections.filter(it => it.is_soldered)
  planned = @planned().map(made => wanted.connection_after(made))
  prove planned
    == @connections.filter(it => not it.is_soldered).map(it => promises.carried(it, wanted))
  next.rewire(planned)
  self = next
}

// Adds an order's boards and makes its plan, or does neither.
pub fn Cockpit.buy(edit self, order: Order) {
  claim if fails { identical(self, old self) }
  claim if succeeds {
    order.items.map(item => item.design) == (old self).price_list().designs
  }

  claim if succeeds { @parts.boards == (old @parts).boards + order.boards }
  claim @parts.panels == (old @parts).panels and @parts.name == (old @parts).name
  claim if succeeds {
    every made: Connection {
      @connections.has(made)
        == (order.planned.has(made) or (made.is_soldered and (old @connections).has(made)))
    }
  }

  if order.items.map(item => item.design) != @price_list().designs { fail Refusal.overtaken }
  next_id = @parts.next_id.checked_add(order.boards.size) else fail Refusal.out_of_ids
  var next = copy self
  next.revise(Parts { ..@parts, boards: @parts.boards + order.boards, next_id })
  next.rewire(order.planned)
  self = next
}

pub fn Cockpit.solder(edit self, leads: [Lead]) {
  claim @parts == old @parts
  claim @connections == (old @connections).map(it => Connection {
    ..it,
    is_soldered: it.is_soldered or leads.has(it.lead),
  })

  @connections =
    @connections.map(it => Connection { ..it, is_soldered: it.is_soldered or leads.has(it.lead) })
}

pub fn Cockpit.unsolder(edit self, leads: [Lead]) {
  claim @parts == old @parts
  claim @connections == (old @connections).map(it => Connection {
    ..it,
    is_soldered: it.is_soldered and not leads.has(it.lead),
  })

  @connections = @connections.map(it => Connection {
    ..it,
    is_soldered: it.is_soldered and not leads.has(it.lead),
  })
}

pub fn Cockpit.soldered(self) -> List<Connection> { @connections.filter(it => it.is_soldered) }

// The connections that are only on paper, and so may still move.
pub fn Cockpit.planned(self) -> List<Connection> { @connections.filter(it => not it.is_soldered) }

// The soldered connections that would be unlocked, or join other parts, if `other` took its place.
pub fn Cockpit.marks_lost_in(self, other: Cockpit) -> List<Connection> {
  claim result.is_empty() == promises.keeps_soldered(self, other)
  claim result == @connections.filter(
    made => made.is_soldered
      and not (other.connections.has(made) and promises.means_the_same(@parts, other.parts, made))
  )

  @connections.filter(
    made => made.is_soldered
      and (not other.connections.has(made) or swaps.find(@parts, other.parts, made) is not none)
  )
}

pub fn Cockpit.connection(self, lead: Lead) -> Connection? {
  @connections.first_where(connection => connection.lead == lead)
}

// These are the mistakes that would cost the builders most, in their own terms.
pub proof fn does_no_harm(cockpit: Cockpit, one: Size, other: Size) {
  require one < cockpit.connections.size and other < cockpit.connections.size and one != other

  spec a = cockpit.connections[one]
  spec b = cockpit.connections[other]

  // Two controls never look the same to their board.
  claim a.board != b.board or a.route != b.route

  // Unplugging one panel never cuts a wire of another.
  claim if a.board == b.board and a.lead.panel != b.lead.panel {
    every (pin, _) in a.route.pins() {
      every (other_pin, _) in b.route.pins() { pin.connector != other_pin.connector }
    }
  }

  // A lamp's pin is never wired to anything else, such as a switch that would short it.
  claim if a.board == b.board
      and cockpit.parts.control(a.lead) is some(control)
      and control.kind.is_lamp() {
    every (pin, _) in a.route.pins() {
      every (other_pin, _) in b.route.pins() { pin != other_pin }
    }
  }
}

// The promises look parts up by id. This goes through the lists instead, so that it can't share a
// slip with the check: whichever parts have a connection's ids, its pins suit its control.
pub proof fn pins_are_as_listed(cockpit: Cockpit, made: Connection) {
  require cockpit.connections.has(made)

  spec parts = cockpit.parts
  claim any panel in parts.panels {
    panel.id == made.lead.panel
      and any control in panel.controls { control.id == made.lead.control }
  }

  claim any board in parts.boards { board.id == made.board }
  claim every panel in parts.panels {
    every control in panel.controls {
      every board in parts.boards {
        if control.id == made.lead.control and board.id == made.board {
          0 <= made.lead.index < control.lead_count() and match made.route {
            :direct(pin) => lists_pin(board, pin, control.need(made.lead.index))
            :grid(row, column) => control.is_plain(made.lead.index)
              and lists_pin(board, row, :scan)
              and lists_pin(board, column, :input)
          }
        }
      }
    }
  }
}

spec fn lists_pin(board: Board, pin: Pin, ability: Ability) -> Bool {
  (any connector in board.connectors { connector.id == pin.connector })
    and every connector in board.connectors {
      if connector.id == pin.connector {
        0 <= pin.index < connector.pins.size and connector.pins[pin.index].has(ability)
      }
    }
}
