// Lists of panels, boards or pins to choose from. Each goes on showing a choice that another tab
// has taken away, until the builder makes another.
import ../reports/wording
import ../rules/boards { Ability, Board }
import ../rules/choices { Chosen }
import ../workshop

// For a panel or a board. `on.pick` gives a position among `options`.
pub view PartSelect(options: [Chosen], chosen: Chosen, on.pick: Int, ...ChoiceSelect) {
  <ChoiceSelect
    options={options}
    chosen={chosen}
    label={it => it.name}
    label_once_lost={lost_part_label}
    on.pick={on.pick(value else return)}
    ...
  />
}

fn lost_part_label(lost: Chosen) -> Text {
  is_gone = lost.part.name_in(workshop.parts) is none
  "{lost.name} ({if is_gone { "removed" } else { "removed or changed" }})"
}

// Lists the board's pins that can meet a need, each with what it's used for.
pub view PinSelect(
  board: Board?,
  need: Ability,
  chosen: Chosen?,
  blank: Str,
  on.pick: Chosen?,
  ...ChoiceSelect,
) {
  live able: List<Chosen> = match board {
    some(now) => now.pins().filter(it => now.can(it, need)).map(it => choices.of_pin(now, it))
    none => []
  }

  <ChoiceSelect
    options={@able}
    chosen={chosen}
    blank={blank}
    label={it => "{pin_name(it)} · {use_of(it)}"}
    label_once_lost={it => "{pin_name(it)} (removed or changed)"}
    on.pick={on.pick(value.map(at => @able[at]))}
    ...
  />
}

fn pin_name(chosen: Chosen) -> Text {
  pin = chosen.pin() else panic("only pins are listed")
  "{chosen.name}.{pin.index + 1}"
}

fn use_of(chosen: Chosen) -> Text {
  :pin(board, pin) = chosen.part else panic("only pins are listed")
  wire = workshop.wires.at(board, pin) else return "free"
  "{wording.purpose(workshop.parts, wire)} ({workshop.parts.panel(wire.panel)?.name else ""})"
}

// An option's value is its position. A choice that's no longer among the options gets an extra one,
// which can't be picked, under a value that none of the others can have.
const lost_position = -1

// `blank` labels an option for choosing nothing, for which `on.pick` gives none.
view ChoiceSelect(
  options: [Chosen],
  chosen: Chosen?,
  label: fn(Chosen) -> Text,
  label_once_lost: fn(Chosen) -> Text,
  on.pick: Int?,
  blank: Str? = none,
  ...select,
) {
  live position: Int? = chosen.map(it => options.find(it).map(at => Int(at)) else lost_position)

  <select value={@position} on.change={on.pick(value)} ...>
    if blank is some(text) { <option value="">{text}</option> }
    for at, option in options key at { <option value={at}>{label(option)}</option> }
    if @position == lost_position and chosen is some(lost) {
      <option value={lost_position} disabled>{label_once_lost(lost)}</option>
    }
  </select>
}
