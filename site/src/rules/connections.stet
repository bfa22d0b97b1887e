// Where a lead is wired.
import json { Json }
import ./boards { BoardId, Pin }
import ./controls { Lead }

// A direct lead has a pin to itself. A lead in a grid lies between two pins that it shares.
pub type Route = direct(Pin) | grid(row: Pin, column: Pin)

pub data Connection { lead: Lead, board: BoardId, route: Route, is_soldered: Bool = false }

pub Route is Json
pub Connection is Json

// What the wire from a pin is for.
pub type Role = direct | row | column

pub fn Route.row(self) -> Pin? {
  if self is :grid(row, _) { row } else { none }
}

// The pin that reads or drives the lead, which in a grid is its column.
pub fn Route.own_pin(self) -> Pin {
  match self {
    :direct(pin) | :grid(_, pin) => pin
  }
}

pub fn Route.pins(self) -> List<(Pin, Role)> {
  match self {
    :direct(pin) => [(pin, :direct)]
    :grid(row, column) => [(row, :row), (column, :column)]
  }
}
