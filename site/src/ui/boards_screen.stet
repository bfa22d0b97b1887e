// Every board, with what's plugged into it and how much current its lamps draw.
import icons { Icon }
import widgets/menus
import ../catalog/models { Model }
import ../reports/wording
import ../rules/boards { Board, Connector, Pin }
import ../rules/checks
import ../rules/names { Name }
import ../workshop
import ./board_form { BoardForm }
import ./frame { Frame }
import ./offers_dialog
import ./price_list { PriceListSection }

pub view BoardsScreen() at "/boards" in Frame {
  var adding: Board? = none

  fn new_name() -> Name {
    names.unused("Board ", workshop.parts.boards.map(board => board.name))
  }

  <title>"Boards · Cockpit Panel Wiring"</title>
  <main class="screen">
    <header class="screen-heading">
      <hgroup>
        <h1>"Boards"</h1>
        <p>
          "Square pins are soldered. Each connector also has ground and 5 V, apart from its pins."
        </p>
      </hgroup>
      <a class="button ghost" href="#price-list">"Price list"</a>
      <button on.click={offers_dialog.open(:order)}>
        <Icon name={icons.shopping_cart}/>"Find boards to buy"
      </button>
      <button on.click={@adding = Model.kestrel.board(new_name())}>
        <Icon name={icons.plus}/>"Add board"
      </button>
    </header>
    <div class="boards">
      for board in workshop.parts.boards {
        <BoardCard board={board} on.copy={@adding = Board { ..board, name: new_name() }}/>
      }
    </div>
    if workshop.parts.boards.is_empty() {
      <div class="empty">
        <h2>"No boards yet"</h2><p>"Add one, so that the controls have pins to go to."</p>
      </div>
    }
    <PriceListSection/>
    if @adding is some(start) {
      <BoardForm key={start.name} start={start} is_new={true} on.close={@adding = none}/>
    }
  </main>
}

view BoardCard(board: Board, on.copy) {
  var is_editing = false
  live load = checks.load(workshop.parts, workshop.cockpit.connections, board.id)
  live used = board.pins().count(pin => workshop.wires.at(board.id, pin) is not none)

  fn remove() {
    id = board.id
    workshop.remove(board.name, parts => parts.remove_board(id))
  }

  <section class="board" aria-label={board.name}>
    <header>
      <hgroup>
        <h2>{board.name}</h2>
        <p>
          if @used == 0 { "Not in use" } else { "{@used} of {board.pins().size} pins in use" }
        </p>
      </hgroup>
      <button class="ghost" aria-label="Edit {board.name}" on.click={@is_editing = true}>
        "Edit"
      </button>
      <menus.Menu aria-label="More for {board.name}" class="ghost icon">
        view label() { <Icon name={icons.ellipsis}/> }
        <menus.MenuItem on.click={on.copy()}>"Add another like it"</menus.MenuItem>
        <menus.MenuItem on.click={remove()}>"Remove board"</menus.MenuItem>
      </menus.Menu>
    </header>
    <div class="current">
      "Lamps"
      <span class="gauge"><span style.width="{100 * @load / max(1, board.limit)}%"></span></span>
      <span class="reading">"{@load} of {board.limit} mA"</span>
    </div>
    for connector in board.connectors { <Header board={board} connector={connector}/> }
  </section>
  if @is_editing {
    <BoardForm start={board} is_new={false} on.close={@is_editing = false}/>
  }
}

view Header(board: Board, connector: Connector) {
  live owner = workshop.wires.owner(board.id, connector)

  <div class="connector" style.--hue={@owner.map(id => workshop.hue(id))}>
    <div class="silk">
      <strong>{connector.name}</strong>
      <span class="abilities">{wording.abilities(connector.pins)}</span>
      if @owner is some(id) and workshop.parts.panel(id) is some(panel) {
        <a class="owner" href="/panels?panel={Int(id)}"><span class="swatch"></span>{panel.name}</a>
      } else {
        <span class="owner">"Free"</span>
      }
    </div>
    <div class="housing">
      for pin in connector.all_pins() key pin {
        wire = workshop.wires.at(board.id, pin)
        <span
          class="pin"
          class.used={wire is not none}
          class.soldered={(wire?.soldered else 0) > 0}
          data-tip={describe(board, pin)}
        >
          "{pin.index + 1}"
        </span>
      }
    </div>
  </div>
}

fn describe(board: Board, pin: Pin) -> Text {
  wire = workshop.wires.at(board.id, pin) else return "{board.pin_name(pin)}: free"
  "{board.pin_name(pin)}: {wording.purpose(workshop.parts, wire)}{if wire.soldered > 0 { ", soldered" } else { "" }}"
}
