// The cockpit that a first visit opens: a trainer that's partly soldered, with a new radio panel
// waiting to be planned.
import ../planner/search
import ../rules/cockpit { Cockpit, Refusal }
import ../rules/controls { Control, ControlId, Kind, LampCurrent, Positions }
import ../rules/parts { Parts }
import ./models { Model }
import ./name_list

pub fn trainer() -> Cockpit {
  build() catch _ { panic("the example breaks a rule") }
}

// It's built in the order that its builders would have gone in, starting on one small board.
fn build() -> Cockpit {
  var cockpit = Cockpit(Parts { name: "Twin turboprop trainer" })
  grow(edit cockpit, parts => {
    parts.add_board(Model.wren.board("Bench"))
    add_gear(edit parts)
  })

  plan(edit cockpit)
  grow(edit cockpit, parts => {
    parts.add_board(Model.kestrel.board("Left"))
    parts.add_board(Model.kestrel.board("Right"))
    parts.add_board(Model.firefly.board("Lamps"))
    add_systems(edit parts)
    add_flight_deck(edit parts)
  })

  plan(edit cockpit)
  finished = cockpit.parts.panels[..2].map(panel => panel.id)
  cockpit.solder(cockpit.connections.map(it => it.lead).filter(lead => finished.has(lead.panel)))
  grow(edit cockpit, parts => add_radios(edit parts))
  cockpit
}

fn grow(edit cockpit: Cockpit, change: fn(edit Parts) fails name_list.Mistake | Refusal) {
  var parts = copy cockpit.parts
  change(edit parts)
  cockpit.revise(parts)
}

fn plan(edit cockpit: Cockpit) {
  cockpit.rewire(cockpit.planned() + search.complete(cockpit.parts, cockpit.connections))
}

// Adds controls to the newest panel. Their names have commas between them.
fn mount(
  edit parts: Parts,
  kind: Kind,
  listed: Str,
  milliamps: LampCurrent = 20,
  positions: Positions = 4,
) {
  panel = parts.panels[parts.panels.size - 1].id
  for name in name_list.read(listed.replace(",", "\n")) {
    parts.add_control(panel, Control { id: ControlId(0), name, kind, milliamps, positions })
  }
}

fn add_gear(edit parts: Parts) {
  parts.add_panel("Gear and flaps")
  mount(edit parts, :toggle, "GEAR, PARK BRAKE")
  mount(edit parts, :button, "HORN OFF, LOCK REL")
  mount(edit parts, :selector, "FLAPS")
  mount(edit parts, :lamp, "NOSE, L MAIN, R MAIN, UNSAFE")
}

fn add_systems(edit parts: Parts) {
  parts.add_panel("Electrical")
  mount(edit parts, :toggle, "BATT, EXT PWR, AVIONICS, BUS TIE, ESS BUS, STBY PWR")
  mount(edit parts, :three_way, "L GEN, R GEN, INVERTER")
  mount(edit parts, :selector, "VOLTS", positions: 6)
  mount(edit parts, :lamp, "L GEN OFF, R GEN OFF, BATT CHG")

  parts.add_panel("Engines and fuel")
  mount(edit parts, :three_way, "L START, R START, CROSSFEED")
  mount(edit parts, :toggle, "L IGN, R IGN, L PUMP, R PUMP, L VALVE, R VALVE, AUTO FTHR, PROP SYNC")
  mount(edit parts, :button, "L EXTING, R EXTING")
  mount(edit parts, :lamp, "L FIRE, R FIRE", milliamps: 40)

  parts.add_panel("Lights and ice")
  mount(edit parts, :toggle, "BEACON, STROBE, NAV, TAXI, L LAND, R LAND, WING, LOGO")
  mount(edit parts, :toggle, "L PITOT, R PITOT, STALL HEAT, PROP HEAT, L VANE, R VANE")
  mount(edit parts, :three_way, "WSHLD, BOOTS")
  mount(edit parts, :dial, "PANEL, FLOOD, MAP")
  mount(edit parts, :dimmed_lamp, "BACKLIGHT 1..3", milliamps: 60)

  parts.add_panel("Breakers")
  mount(edit parts, :button, "CB 01..48")
}

fn add_flight_deck(edit parts: Parts) {
  parts.add_panel("Autopilot")
  mount(edit parts, :push_encoder, "HDG SEL, ALT SEL")
  mount(edit parts, :encoder, "CRS, VS WHEEL")
  mount(edit parts, :button, "AP, YD, FD, HDG, NAV, APR, BC, ALT, VS, IAS")
  mount(edit parts, :lamp, "AP ON, YD ON, HDG ON, NAV ON, APR ON, ALT ON", milliamps: 10)

  parts.add_panel("Warnings")
  mount(edit parts, :lamp, "WARNING, CAUTION", milliamps: 40)
  mount(
    edit parts,
    :lamp,
    "L OIL, R OIL, L FUEL, R FUEL, L CHIP, R CHIP, L BLEED, R BLEED, CABIN ALT, DOOR",
  )
  mount(edit parts, :lamp, "AP FAIL, TRIM, HYD LOW, OXYGEN, L ICE, R ICE, INV FAIL, DUCT HOT")
  mount(edit parts, :button, "LAMP TEST, RESET")

  parts.add_panel("Throttles")
  mount(edit parts, :dial, "L POWER, R POWER, L PROP, R PROP, L COND, R COND, ELEV TRIM, RUD TRIM")
  mount(edit parts, :button, "GO AROUND, AP DISC")
}

fn add_radios(edit parts: Parts) {
  parts.add_panel("Radios")
  mount(edit parts, :push_encoder, "COM 1..2, NAV 1..2")
  mount(edit parts, :button, "SWAP 1..4, IDENT")
  mount(edit parts, :selector, "XPDR")
  mount(edit parts, :lamp, "TX, REPLY", milliamps: 10)
}
