// A label for each wire that leaves a board.
import unicode
import ../rules/boards { Board, Connector, Pin }
import ../rules/cockpit { Cockpit }
import ../rules/controls { PanelId }
import ../rules/names
import ../rules/parts { Parts }
import ./paperwork
import ./wires { Wire, Wires }
import ./wording

// `terminal` is where it leaves its board, such as "J1.4". A row or a column lists what it
// `visits`.
pub data Label {
  board: Text,
  terminal: Text,
  is_quoted: Bool = false,
  panel: PanelId,
  purpose: Text,
  visits: Text = "",
  is_soldered: Bool,
}

// Such as "Left J1.4". Quotes show where the board's name ends, if that's in doubt.
pub fn Label.code(self) -> Text {
  claim if @is_quoted { result == "“{@board}” {@terminal}" }
  claim if not @is_quoted { result == "{@board} {@terminal}" }

  if @is_quoted { "“{@board}” {@terminal}" } else { "{@board} {@terminal}" }
}

// A wire leaves a connector from one of its pins, its ground or its 5 V.
pub type Strand = signal | ground | supply

// They're in the order of the connectors and their pins, which is how a plug gets made up.
pub fn of_cockpit(cockpit: Cockpit) -> List<Label> {
  // Each wire in use has a label that's right, and each label is for a wire in use.
  claim every made in cockpit.connections {
    every pin: Pin {
      every strand: Strand {
        paperwork.is_labeled(cockpit.parts, made, pin, strand, result)
      }
    }
  }

  claim every label in result { paperwork.is_needed(cockpit, label) }
  claim paperwork.quotes_look_alikes(result)
  claim never panics

  wired = Wires(cockpit)
  var found = List<Label>()
  for at, board in cockpit.parts.boards {
    invariant every label in found { paperwork.is_needed(cockpit, label) }
    invariant every done in cockpit.parts.boards[..at] {
      every connector in done.connectors {
        every strand: Strand { covers(cockpit, done, connector, strand, found) }
      }
    }

    found.extend(of_board(cockpit, wired, board))
  }

  printed = told_apart(found)
  proof paperwork.quotes_change_nothing(cockpit, found, printed)

  printed
}

// Puts the board's name in quotes on each label that would read like another. It goes round again,
// since a label that's quoted could read like one whose board has quotes in its name.
fn told_apart(plain: [Label]) -> List<Label> {
  claim paperwork.only_quotes_differ(plain, result)
  claim paperwork.quotes_look_alikes(result)

  var all = plain.list()
  loop {
    invariant paperwork.only_quotes_differ(plain, all)

    looks = all.map(label => unicode.name_key(names.as_printed(label.code())))
    shared = repeated(looks)
    next = List.filled_by(all.size, at => Label {
      ..all[at],
      is_quoted: all[at].is_quoted or shared.has(looks[at]),
    })

    if next == all { return all }
    all = next
  }
}

fn repeated(texts: [Text]) -> Set<Text> {
  claim every later, text in texts {
    every earlier in 0..later { texts[earlier] != text or result.has(text) }
  }

  var seen = Set<Text>(), again = Set<Text>()
  for at, text in texts {
    invariant every done in 0..at {
      seen.has(texts[done])
        and every earlier in 0..done { texts[earlier] != texts[done] or again.has(texts[done]) }
    }

    if not seen.add(text) { again.add(text) }
  }

  again
}

fn of_board(cockpit: Cockpit, wired: Wires, board: Board) -> List<Label> {
  proved require wired.are_of(cockpit.connections) and cockpit.parts.boards.has(board)
  claim every connector in board.connectors {
    every strand: Strand { covers(cockpit, board, connector, strand, result) }
  }

  claim every label in result { paperwork.is_needed(cockpit, label) }

  var found = List<Label>()
  for at, connector in board.connectors {
    invariant every label in found { paperwork.is_needed(cockpit, label) }
    invariant every done in board.connectors[..at] {
      every strand: Strand { covers(cockpit, board, done, strand, found) }
    }

    carried = carried_by(cockpit, wired, board, connector)
    found.extend(signals(cockpit, board, connector, carried))
    found.extend(common(cockpit, board, connector, carried, :ground))
    found.extend(common(cockpit, board, connector, carried, :supply))
  }

  found
}

fn carried_by(
  cockpit: Cockpit,
  wired: Wires,
  board: Board,
  connector: Connector,
) -> List<(Pin, Wire)> {
  proved require wired.are_of(cockpit.connections)
    and cockpit.parts.boards.has(board)
    and board.connectors.has(connector)
  claim is_plug(cockpit, board, connector, result)

  prove cockpit.parts.board(board.id) == board and board.connector(connector.id) == connector
  prove every made in cockpit.connections {
    every pin: Pin {
      if pin.connector == connector.id and paperwork.role_at(made, board.id, pin) is not none {
        0 <= pin.index < connector.pins.size
          and wired.at(board.id, connector.pin(pin.index)) is not none
      }
    }
  }

  wired.through(board.id, connector)
}

// `carried` has the wire from each of the connector's pins that's in use.
spec fn is_plug(
  cockpit: Cockpit,
  board: Board,
  connector: Connector,
  carried: [(Pin, Wire)],
) -> Bool {
  cockpit.parts.board(board.id) == board
    and board.connector(connector.id) == connector
    and (every (pin, wire) in carried {
      pin.connector == connector.id
        and paperwork.is_true_wire(cockpit.connections, board.id, pin, wire)
    })
    and every made in cockpit.connections {
      every pin: Pin {
        if pin.connector == connector.id and paperwork.role_at(made, board.id, pin) is not none {
          any (listed, _) in carried { listed == pin }
        }
      }
    }
}

// Each such wire from this connector has one of these labels.
spec fn covers(
  cockpit: Cockpit,
  board: Board,
  connector: Connector,
  strand: Strand,
  all: [Label],
) -> Bool {
  every made in cockpit.connections {
    every pin: Pin {
      if made.board == board.id and pin.connector == connector.id {
        paperwork.is_labeled(cockpit.parts, made, pin, strand, all)
      }
    }
  }
}

fn signals(
  cockpit: Cockpit,
  board: Board,
  connector: Connector,
  carried: [(Pin, Wire)],
) -> List<Label> {
  proved require is_plug(cockpit, board, connector, carried)
  claim covers(cockpit, board, connector, :signal, result)
  claim every label in result { paperwork.is_needed(cockpit, label) }

  carried.map(((pin, wire)) => signal(cockpit, board, pin, wire))
}

fn signal(cockpit: Cockpit, board: Board, pin: Pin, wire: Wire) -> Label {
  proved require cockpit.parts.board(board.id) == board
  proved require paperwork.is_true_wire(cockpit.connections, board.id, pin, wire)
  claim every made in cockpit.connections {
    if paperwork.role_at(made, board.id, pin) is not none {
      paperwork.is_label_for(cockpit.parts, made, pin, :signal, result)
    }
  }

  claim paperwork.is_needed(cockpit, result)

  Label {
    board: board.name,
    terminal: board.pin_name(pin),
    panel: wire.panel,
    purpose: wording.purpose(cockpit.parts, wire),
    visits: if wire.role == :direct { "" } else { visits(cockpit.parts, wire) },
    is_soldered: wire.is_finished(),
  }
}

// A row meets a selector or a three-way switch just once, at its common terminal.
fn visits(parts: Parts, wire: Wire) -> Text {
  stops = wire.leads.map(lead => {
    control = parts.control(lead) else panic("a wire's controls exist")
    if wire.role == :row and control.kind.has_common() {
      (control.id, "{control.name} common")
    } else {
      (control.id, control.title(lead.index))
    }
  })

  Set.of(stops).keys().map(((_, title)) => title).join(", ")
}

// The one wire that's shared by the far side of a connector's direct leads, or of its dials.
fn common(
  cockpit: Cockpit,
  board: Board,
  connector: Connector,
  carried: [(Pin, Wire)],
  strand: Strand,
) -> List<Label> {
  proved require is_plug(cockpit, board, connector, carried) and strand != :signal
  claim covers(cockpit, board, connector, strand, result)
  claim every label in result { paperwork.is_needed(cockpit, label) }

  served = carried.filter(((_, wire)) => serves(cockpit.parts, strand, wire))
  prove every made in cockpit.connections {
    every (pin, wire) in carried {
      if made.board == board.id and paperwork.needs(cockpit.parts, made, pin, strand) {
        served.has((pin, wire))
      }
    }
  }

  (first_pin, first) = served.first() else return []
  spec witness = cockpit.connections.first_where(
    made => paperwork.role_at(made, board.id, first_pin) is not none and made.lead == first.leads[0]
  )
  prove witness is some(made) and paperwork.needs(cockpit.parts, made, first_pin, strand)
  prove every made in cockpit.connections {
    every pin: Pin {
      if pin.connector == connector.id and paperwork.role_at(made, board.id, pin) is not none {
        made.lead.panel == first.panel
      }
    }
  }

  label = Label {
    board: board.name,
    terminal: if strand == :ground { "{connector.name} GND" } else { "{connector.name} 5V" },
    panel: first.panel,
    purpose: if strand == :ground { "Ground" } else { "Supply for dials" },
    is_soldered: served.all(((_, wire)) => wire.is_finished()),
  }

  prove every made in cockpit.connections {
    every pin: Pin {
      if made.board == board.id
          and pin.connector == connector.id
          and paperwork.needs(cockpit.parts, made, pin, strand) {
        paperwork.is_label_for(cockpit.parts, made, pin, strand, label)
      }
    }
  }

  [label]
}

fn serves(parts: Parts, strand: Strand, wire: Wire) -> Bool {
  wire.role == :direct and (strand == :ground or parts.control(wire.leads[0])?.kind == :dial)
}
