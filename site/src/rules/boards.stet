// Input boards, their connectors, and what each pin can do.
import json { Json }
import ./names { Name }

pub type BoardId = distinct Int

// It tells apart the connectors of one board, and outlasts a change of name.
pub type ConnectorId = distinct Int

pub const highest_limit = 100_000

pub type CurrentLimit = Int
  where 0 <= it <= highest_limit, "A board's limit is from 0 to 100000 mA."

pub table Ability | label: Str | purpose: Str {
  input           | "Input"    | "reads a switch, or a column of a grid"
  scan            | "Scan"     | "drives a row of a grid"
  encoder         | "Encoder"  | "is fast enough for an encoder"
  analog          | "Analog"   | "reads a dial or a lever"
  lamp            | "Lamp"     | "turns a lamp on and off"
  dimmer          | "Dimmer"   | "dims a lamp"
}

// `pins` has what each signal pin can do. Every connector also carries ground and 5 V.
pub data Connector { key id: ConnectorId, name: Name, pins: List<List<Ability>> }

// `limit` is the most that all of its lamps together may draw.
pub data Board { key id: BoardId, name: Name, limit: CurrentLimit, connectors: List<Connector> }

// A place on a board. `index` counts from 0, though people see pins numbered from 1.
pub data Pin { connector: ConnectorId, index: Int }

pub Connector is Json
pub Board is Json
pub Pin is Json

pub fn Board.connector(self, id: ConnectorId) -> read Connector? {
  claim if result is some(found) { found.id == id and @connectors.has(found) }
  claim (result is none) == (every connector in @connectors { connector.id != id })

  @connectors.first_where(connector => connector.id == id)
}

// It's false for a pin that the board doesn't have.
pub fn Board.can(self, pin: Pin, ability: Ability) -> Bool {
  spec is_listed = any connector in @connectors {
    connector.id == pin.connector
      and 0 <= pin.index < connector.pins.size
      and connector.pins[pin.index].has(ability)
  }

  claim if result { is_listed }
  claim if is_listed and @connectors.all_distinct(connector => connector.id) { result }

  connector = @connector(pin.connector) else return false
  0 <= pin.index < connector.pins.size and connector.pins[pin.index].has(ability)
}

pub fn Connector.pin(self, index: Int) -> Pin { Pin { connector: @id, index } }

pub fn Connector.all_pins(self) -> List<Pin> { List.filled_by(@pins.size, index => @pin(index)) }

pub fn Board.pins(self) -> List<Pin> { @connectors.flat_map(connector => connector.all_pins()) }

pub fn Board.connector_names(self) -> List<Text> { @connectors.map(connector => connector.name) }

// They differ only in their names.
pub fn Board.is_like(self, other: Board) -> Bool {
  @limit == other.limit and @connectors.map(it => it.pins) == other.connectors.map(it => it.pins)
}

// As it's printed on a label, such as "J2.5".
pub fn Board.pin_name(self, pin: Pin) -> Text {
  connector = @connector(pin.connector) else panic("the board has no such connector")
  "{connector.name}.{pin.index + 1}"
}
