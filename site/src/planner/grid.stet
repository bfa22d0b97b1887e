// A panel's grid of switches on one board, and the ways in which it can grow.
import ../rules/boards { Pin }
import ../rules/connections { Connection, Route }

pub type Grid {
  pub readonly rows: List<Pin> = [],
  pub readonly columns: List<Pin> = [],
  taken: Set<Route> = Set(),
}

// The new pins that some contacts would take. With no rows at all there's no grid, and each
// contact has an input to itself.
pub data Growth { scans: Int, inputs: Int }

pub fn Growth.wires(self) -> Int { @scans + @inputs }

// `connections` are those of one panel on one board.
pub fn Grid.new(connections: [Connection]) -> Grid {
  var grid = Grid {}
  for connection in connections {
    :grid(row, column) = connection.route else continue
    if not grid.rows.has(row) { grid.rows.push(row) }
    if not grid.columns.has(column) { grid.columns.push(column) }
    grid.taken.add(connection.route)
  }

  grid.rows.sort_by(pin => (Int(pin.connector), pin.index))
  grid.columns.sort_by(pin => (Int(pin.connector), pin.index))
  grid
}

// Each way to fit more contacts in which another row saves an input, with the fewest wires first.
// A tie goes to fewer rows, so a few switches are wired directly and need no diodes.
pub fn Grid.growths(self, contacts: Int) -> List<Growth> {
  var found = List<Growth>()
  for scans in 0..=contacts {
    rows = @rows.size + scans
    inputs = if rows == 0 {
      contacts
    } else {
      max(0, (@taken.size + contacts).ceil_div(rows) - @columns.size)
    }

    if found.last() is some(last) and last.inputs <= inputs { continue }
    found.push(Growth { scans, inputs })
  }

  found.sort_by(growth => growth.wires())
  found
}

// The routes that are open once it has these new pins.
pub fn Grid.openings(self, scans: [Pin], inputs: [Pin]) -> List<Route> {
  (rows, columns) = (@rows + scans, @columns + inputs)
  if rows.is_empty() { return inputs.map(pin => Route.direct(pin)) }
  rows
    .flat_map(row => columns.map(column => Route.grid(row, column)))
    .filter(route => not @taken.has(route))
}
