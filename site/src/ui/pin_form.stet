// Choosing a control's pins by hand, as when it was wired before it was planned.
import ../reports/wording
import ../rules/boards { Ability, Board, Pin }
import ../rules/choices { Chosen }
import ../rules/connections { Connection, Route }
import ../rules/controls { Control, Lead, Panel }
import ../saving
import ../workshop
import ./form_dialog { FormDialog }
import ./part_select { PartSelect }

// A pin, with the name that its connector had when it was chosen.
data Spot { pin: Pin, connector: Text }

fn Spot.new(board: Board, pin: Pin) -> Spot {
  Spot { pin, connector: board.connector(pin.connector)?.name else panic("it's the board's pin") }
}

fn Spot.name(self) -> Text { "{@connector}.{@pin.index + 1}" }

// `pins` has each lead's own pin, which is its column if it's a plain contact and there's a `row`.
data Choice { board: Board, row: Spot?, pins: List<Spot?> }

// What the control has on this board now.
fn Choice.new(board: Board, leads: [Lead]) -> Choice {
  routes = leads.map(lead => {
    made = try workshop.by_lead.get(lead)
    if made.board == board.id { some(made.route) } else { none }
  })

  Choice {
    board,
    row: routes.filter_map(route => route?.row()).first().map(pin => Spot(board, pin)),
    pins: routes.map(route => route.map(it => Spot(board, it.own_pin()))),
  }
}

fn Choice.connection(self, control: Control, lead: Lead) -> Connection? {
  pin = try @pins[lead.index]?.pin
  route: Route = if @row is some(row) and control.is_plain(lead.index) {
    :grid(row.pin, pin)
  } else {
    :direct(pin)
  }

  Connection { lead, board: @board.id, route }
}

// The board and the connectors that are chosen for these leads.
fn Choice.parts(self, leads: [Lead]) -> List<Chosen> {
  spots = ([@row].list() + leads.map(lead => @pins[lead.index])).filter_map(it => it)
  [choices.of_board(@board)].list()
    + spots.map(it => Chosen { part: :connector(@board.id, it.pin.connector), name: it.connector })
}

fn connections_of(leads: [Lead]) -> List<Connection> {
  leads.filter_map(lead => workshop.by_lead.get(lead))
}

fn is_soldered(lead: Lead) -> Bool { workshop.by_lead.get(lead)?.is_soldered else false }

// `control` is as it was when the form opened, and there has to be at least one board then.
pub view PinForm(panel: Panel, control: Control, on.close) {
  var choice = Choice(first_board(panel.leads(control)), panel.leads(control))
  var opened = connections_of(panel.leads(control))
  var opened_on = @choice.parts(panel.leads(control))
  var displaces = false
  live leads = panel.leads(control)

  // The chosen board as it is now. It's none if that's gone or has another name.
  live board =
    workshop.parts.boards.first_where(it => choices.of_board(it) == choices.of_board(@choice.board))

  // What's soldered locks a field only while it's right, so that a renamed part can be chosen
  // again.
  live soldered: Choice? = if @board is some(now)
      and connections_of(@leads).any(made => made.is_soldered and made.board == now.id) {
    Choice(now, @leads)
  } else {
    none
  }

  // Whether another tab has changed the control or its pins. It doesn't count if pins only went
  // with their board or connector, since the builder then has to choose again anyway.
  fn is_outdated() -> Bool {
    now = connections_of(@leads)
    is_cut_off = choices.first_lost(workshop.parts, @opened_on) is not none
      and now.all(made => @opened.has(made))
    workshop.parts.control(@leads[0]) != control or (now != @opened and not is_cut_off)
  }

  fn save() -> Text? {
    saving.catch_up()
    free = @leads.filter(lead => not is_soldered(lead))
    chosen = @choice.parts(free)
    if is_outdated() and choices.first_lost(workshop.parts, chosen) is none {
      return wording.explain(workshop.parts, :outdated(control.name))
    }

    wanted = free.filter_map(lead => @choice.connection(control, lead))
    workshop.rewire_control(control.id, wanted, @displaces, chosen)
  }

  <FormDialog title="Pins for {control.name}" accept="Save" save={save} on.close={on.close()}>
    <label>
      "Board"
      <PartSelect
        disabled={@soldered is not none}
        options={workshop.parts.boards.map(choices.of_board)}
        chosen={choices.of_board(@choice.board)}
        on.pick={@choice = Choice(workshop.parts.boards[value], @leads)}
      />
    </label>
    if @leads.any(lead => control.is_plain(lead.index)) {
      <PinSelect
        label="Grid row"
        blank="None, wired direct"
        board={@board}
        need={:scan}
        spot={@choice.row}
        is_locked={
          @leads.any(lead => control.is_plain(lead.index) and is_soldered(lead))
            and @soldered is some(fixed)
            and fixed.row == @choice.row
        }
        on.pick={@choice.row = value}
      />
    }
    for at, spot in @choice.pins key at {
      is_column = @choice.row is not none and control.is_plain(at)
      is_locked = is_soldered(panel.lead(control, at))
      <PinSelect
        label="{if is_column { "Column" } else { "Pin" }} for {control.title(at)}"
        blank="No pin"
        board={@board}
        need={control.need(at)}
        spot={if is_locked and @soldered is some(fixed) { fixed.pins[at] } else { spot }}
        is_locked={is_locked}
        on.pick={@choice.pins[at] = value}
      />
    }
    <label>
      <input type="checkbox" checked={edit @displaces}/>
      "Clear planned connections that are in the way"
    </label>
  </FormDialog>
}

// The control's own board, or else one that its panel uses, or else the first.
fn first_board(leads: [Lead]) -> Board {
  near = connections_of(leads).first()
    else workshop.cockpit.connections.first_where(it => it.lead.panel == leads[0].panel)
  workshop.parts.boards.first_where(board => board.id == near?.board) else workshop.parts.boards[0]
}

// Lists the pins that can meet a need now, each with what it's used for. It goes on showing a
// `spot` that's no longer among them.
view PinSelect(
  label: Str,
  blank: Str,
  board: Board?,
  need: Ability,
  spot: Spot?,
  is_locked: Bool,
  on.pick: Spot?,
) {
  live able: List<Spot> = match board {
    some(now) => now.pins().filter(it => now.can(it, need)).map(it => Spot(now, it))
    none => []
  }

  live position: Int? = spot.map(it => @able.find(it).map(at => Int(at)) else -1)

  <label>
    {label}
    <select disabled={is_locked} value={@position} on.change={on.pick(value.map(at => @able[at]))}>
      <option value="">{blank}</option>
      if board is some(now) {
        for at, it in @able key at {
          <option value={at}>"{it.name()} · {use_of(now, it.pin)}"</option>
        }
      }
      if @position == -1 and spot is some(lost) {
        <option value="-1" disabled>"{lost.name()} (removed or changed)"</option>
      }
    </select>
  </label>
}

fn use_of(board: Board, pin: Pin) -> Text {
  wire = workshop.wires.at(board.id, pin) else return "free"
  "{wording.purpose(workshop.parts, wire)} ({workshop.parts.panel(wire.panel)?.name else ""})"
}
