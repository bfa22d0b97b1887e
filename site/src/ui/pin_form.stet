// Choosing a control's pins by hand, as when it was wired before it was planned.
import ../reports/wording
import ../rules/boards { Ability, Board, Pin }
import ../rules/connections { Connection, Route }
import ../rules/controls { Control, Lead, Panel }
import ../workshop
import ./form_dialog { FormDialog }

// `pins` has each lead's own pin, which is its column if it's a plain contact and there's a `row`.
data Choice { board: Board, row: Pin?, pins: List<Pin?> }

// What the control has on this board now.
fn Choice.new(board: Board, leads: [Lead]) -> Choice {
  routes = leads.map(lead => {
    made = try workshop.by_lead.get(lead)
    if made.board == board.id { some(made.route) } else { none }
  })

  Choice {
    board,
    row: routes.filter_map(route => route?.row()).first(),
    pins: routes.map(route => route?.own_pin()),
  }
}

fn Choice.connection(self, control: Control, lead: Lead) -> Connection? {
  pin = try @pins[lead.index]
  route: Route = if @row is some(row) and control.is_plain(lead.index) {
    :grid(row, pin)
  } else {
    :direct(pin)
  }

  Connection { lead, board: @board.id, route }
}

fn connections_of(leads: [Lead]) -> List<Connection> {
  leads.filter_map(lead => workshop.by_lead.get(lead))
}

fn is_soldered(lead: Lead) -> Bool { workshop.by_lead.get(lead)?.is_soldered else false }

// There has to be at least one board.
pub view PinForm(panel: Panel, control: Control, on.close) {
  var choice = Choice(first_board(panel.leads(control)), panel.leads(control))
  var opened = connections_of(panel.leads(control))
  var displaces = false
  var problem: Text? = none
  live leads = panel.leads(control)

  fn choose_board(id: Int) {
    @choice =
      Choice(workshop.parts.boards.first_where(board => Int(board.id) == id) else return, @leads)
  }

  fn save() {
    if connections_of(@leads) != @opened {
      @problem = wording.explain(workshop.parts, :outdated(control.name))
      return
    }

    wanted = @leads
      .filter(lead => not is_soldered(lead))
      .filter_map(lead => @choice.connection(control, lead))
    @problem = workshop.rewire_control(control.id, wanted, @displaces)
    if @problem is none { on.close() }
  }

  <FormDialog
    title="Pins for {control.name}"
    accept="Save"
    problem={@problem}
    on.submit={save()}
    on.close={on.close()}
  >
    <label>
      "Board"
      <select
        disabled={@leads.any(is_soldered)}
        value={Int(@choice.board.id)}
        on.change={choose_board(value)}
      >
        for board in workshop.parts.boards { <option value={Int(board.id)}>{board.name}</option> }
      </select>
    </label>
    if @leads.any(lead => control.is_plain(lead.index)) {
      <PinSelect
        label="Grid row"
        blank="None, wired direct"
        board={@choice.board}
        need={:scan}
        pin={@choice.row}
        is_locked={@leads.any(lead => control.is_plain(lead.index) and is_soldered(lead))}
        on.pick={@choice.row = value}
      />
    }
    for at, pin in @choice.pins key at {
      is_column = @choice.row is not none and control.is_plain(at)
      <PinSelect
        label="{if is_column { "Column" } else { "Pin" }} for {control.title(at)}"
        blank="No pin"
        board={@choice.board}
        need={control.need(at)}
        pin={pin}
        is_locked={is_soldered(panel.lead(control, at))}
        on.pick={@choice.pins[at] = value}
      />
    }
    <label>
      <input type="checkbox" checked={edit @displaces}/>
      "Clear planned connections that are in the way"
    </label>
  </FormDialog>
}

// The control's own board, or else one that its panel uses, or else the first.
fn first_board(leads: [Lead]) -> Board {
  near = connections_of(leads).first()
    else workshop.cockpit.connections.first_where(it => it.lead.panel == leads[0].panel)
  workshop.parts.boards.first_where(board => board.id == near?.board) else workshop.parts.boards[0]
}

// Lists the pins that can meet a need, each with what it's used for now.
view PinSelect(
  label: Str,
  blank: Str,
  board: Board,
  need: Ability,
  pin: Pin?,
  is_locked: Bool,
  on.pick: Pin?,
) {
  live able = board.pins().filter(it => board.can(it, need))
  live chosen: Int? = @able.find_where(it => it == pin).map(at => Int(at))

  <label>
    {label}
    <select disabled={is_locked} value={@chosen} on.change={on.pick(value.map(at => @able[at]))}>
      <option value="">{blank}</option>
      for at, it in @able key it {
        <option value={at}>"{board.pin_name(it)} · {use_of(board, it)}"</option>
      }
    </select>
  </label>
}

fn use_of(board: Board, pin: Pin) -> Text {
  wire = workshop.wires.at(board.id, pin) else return "free"
  "{wording.purpose(workshop.parts, wire)} ({workshop.parts.panel(wire.panel)?.name else ""})"
}
