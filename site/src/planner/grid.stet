// A panel's grid of switches on one board, and the ways in which it can grow.
import ../rules/boards { Pin }
import ../rules/connections { Connection, Route }
import ./balance { Balance }

pub type Grid {
  pub readonly rows: List<Pin> = [],
  pub readonly columns: List<Pin> = [],
  taken: Set<Route> = Set(),
}

// The contacts of one control, which share a row. `row` is given if some of them are there already.
pub data Group { size: Int, row: Pin? = none }

// The new pins that some contacts would take. With no rows at all there's no grid, and each
// contact has an input to itself.
pub data Growth { scans: Int, inputs: Int }

pub fn Growth.wires(self) -> Int { @scans + @inputs }

// `connections` are those of one panel on one board.
pub fn Grid.new(connections: [Connection]) -> Grid {
  var grid = Grid {}
  for connection in connections {
    :grid(row, column) = connection.route else continue
    if not grid.rows.has(row) { grid.rows.push(row) }
    if not grid.columns.has(column) { grid.columns.push(column) }
    grid.taken.add(connection.route)
  }

  grid.rows.sort_by(pin => (Int(pin.connector), pin.index))
  grid.columns.sort_by(pin => (Int(pin.connector), pin.index))
  grid
}

// Each way to fit more groups in which another row saves an input, with the fewest wires first. A
// tie goes to fewer rows, so a few switches are wired directly and need no diodes.
pub fn Grid.growths(self, groups: [Group]) -> List<Growth> {
  contacts = groups.sum(group => group.size)
  wide = groups.filter(is_wide)
  narrowest = @narrowest(groups)
  var found = List<Growth>()
  if @rows.is_empty() { found.push(Growth { scans: 0, inputs: contacts }) }
  for scans in @fewest_scans()..=groups.size {
    to_beat = found.last().map(last => @columns.size + last.inputs) else Int.max_value()
    var width = max(narrowest, @width_for(contacts, scans))

    // Single contacts fill whatever gaps are left, so only the wide groups can fail to fit.
    while width < to_beat and @seat(wide, scans, width) is none { width += 1 }
    if width < to_beat { found.push(Growth { scans, inputs: width - @columns.size }) }
  }

  found.sort_by(growth => growth.wires())
  found
}

// Whether there are pins for one of its growths. On a large grid, that's far quicker to tell than
// what they all are.
pub fn Grid.can_grow(self, groups: [Group], pins: Balance) -> Bool {
  contacts = groups.sum(group => group.size)
  if @rows.is_empty() and pins.spare_inputs(0) >= contacts { return true }
  narrowest = @narrowest(groups)
  for scans in @fewest_scans()..=groups.size {
    widest = @columns.size + pins.spare_inputs(scans)
    if widest < narrowest { return false }
    for width in reverse max(narrowest, @width_for(contacts, scans))..=widest {
      if @seat(groups.filter(is_wide), scans, width) is not none { return true }
    }
  }

  false
}

fn is_wide(group: Group) -> Bool { group.size > 1 or group.row is not none }

fn Grid.fewest_scans(self) -> Int {
  if @rows.is_empty() { 1 } else { 0 }
}

fn Grid.narrowest(self, groups: [Group]) -> Int {
  max(@columns.size, groups.map(group => group.size).max() else 0)
}

// The fewest columns that give enough crossings.
fn Grid.width_for(self, contacts: Int, scans: Int) -> Int {
  (@taken.size + contacts).ceil_div(@rows.size + scans)
}

// Returns each group's row, once there are `scans` more rows and `width` columns in all. The widest
// groups go in first, each in the first row that has room.
fn Grid.seat(self, groups: [Group], scans: Int, width: Int) -> List<Int>? {
  var room =
    @rows.map(row => width - @taken.count(route => route.row() == row)) + List.filled(scans, width)
  var seats = List.filled(groups.size, 0)
  order = List
    .filled_by(groups.size, at => at)
    .sorted_by(at => (groups[at].row is none, -groups[at].size))
  for at in order {
    Group { size, row } = groups[at]
    seat = try if row is some(required) {
      @rows.find(required)
    } else {
      room.find_where(left => left >= size)
    }

    if room[seat] < size { return none }
    room[seat] -= size
    seats[at] = seat
  }

  seats
}

// A route for each contact of each group in turn, given the new pins of one of its growths.
pub fn Grid.routes(self, groups: [Group], scans: [Pin], inputs: [Pin]) -> List<Route> {
  (rows, columns) = (@rows + scans, @columns + inputs)
  if rows.is_empty() { return inputs.map(pin => Route.direct(pin)) }
  seats = @seat(groups, scans.size, columns.size) else panic("a growth has room for its groups")
  var open = rows.map(
    row => columns.map(column => Route.grid(row, column)).filter(route => not @taken.has(route))
  )
  var found = List<Route>()
  for at, group in groups {
    for _ in 0..group.size { found.push(open[seats[at]].remove(0)) }
  }

  found
}
