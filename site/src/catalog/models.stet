// Made-up boards to start from. Every detail can be changed afterward.
import ../rules/boards { Ability, Board, BoardId, Connector, ConnectorId, CurrentLimit }
import ../rules/names { Name }

pub table Model | label: Str   | summary: Str                    | limit: CurrentLimit {
  kestrel       | "Kestrel 72" | "switches, encoders and levers" | 160
  wren          | "Wren 24"    | "a little of everything"        | 120
  firefly       | "Firefly 64" | "lamps only"                    | 900
  blank         | "Blank"      | "describe your own"             | 100
}

pub fn Model.board(self, name: Name) -> Board {
  layout = @layout()
  connectors = List.filled_by(layout.size, at => {
    (size, abilities) = layout[at]
    Connector { id: ConnectorId(at + 1), name: "J{at + 1}", pins: List.filled(size, abilities) }
  })

  Board { id: BoardId(0), name, limit: @limit, connectors }
}

// Each connector's size, and what its pins can do.
fn Model.layout(self) -> List<(Size, List<Ability>)> {
  match self {
    :kestrel => [
      (16, [:input, :scan]),
      (16, [:input, :scan, :encoder]),
      (12, [:input, :scan, :lamp]),
      (12, [:input, :scan, :lamp]),
      (16, [:input, :scan, :analog]),
    ]
    :wren => [(12, [:input, :scan, :lamp]), (6, [:input, :scan, :encoder]), (6, [:input, :analog])]
    :firefly => [
      (24, [:lamp]),
      (16, [:lamp]),
      (8, [:lamp]),
      (8, [:lamp, :dimmer]),
      (8, [:lamp, :dimmer]),
    ]
    :blank => [(8, [:input, :scan])]
  }
}

expect Model.all.map(model => model.board("A").pins().size) == [72, 24, 64, 8]
