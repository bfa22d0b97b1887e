// The things that are mounted on a panel, and the wires that each of them needs.
import json { Json }
import ./boards { Ability }
import ./lemmas
import ./names { Name }
import ./promises

pub type PanelId = distinct Int
pub type ControlId = distinct Int

pub type Positions = Int where 2 <= it <= 24, "A selector has from 2 to 24 positions."
pub type LampCurrent = Int where 1 <= it <= 5000, "A lamp draws from 1 to 5000 mA."

pub table Kind | label: Str         | wiring: Str {
  toggle       | "Toggle switch"    | "One contact"
  button       | "Push button"      | "One contact"
  three_way    | "Three-way switch" | "Two contacts, up and down"
  selector     | "Rotary selector"  | "A contact for each position"
  encoder      | "Encoder knob"     | "Two encoder pins"
  push_encoder | "Push encoder"     | "Two encoder pins and a contact"
  dial         | "Dial or lever"    | "One analog pin"
  lamp         | "Lamp"             | "One lamp pin"
  dimmed_lamp  | "Dimmable lamp"    | "One dimmer pin"
}

pub data Control {
  key id: ControlId,
  name: Name,
  kind: Kind,
  positions: Positions = 4,     // Only a selector has these.
  milliamps: LampCurrent = 20,  // Only a lamp draws this.
  avoids_grid: Bool = false,    // Each contact gets a pin of its own.
}

pub data Panel { key id: PanelId, name: Name, controls: List<Control> = [] }

// One signal of a control, such as the "down" contact of a three-way switch.
pub data Lead { panel: PanelId, control: ControlId, index: Int }

pub Control is Json
pub Panel is Json
pub Lead is Json

pub fn Kind.is_lamp(self) -> Bool { self is :lamp | :dimmed_lamp }

pub fn Kind.has_contacts(self) -> Bool {
  self is :toggle | :button | :three_way | :selector | :push_encoder
}

// All of its contacts close to one common terminal, which can be on only one wire.
pub fn Kind.has_common(self) -> Bool { self is :three_way | :selector }

pub fn Control.lead_count(self) -> Int {
  match @kind {
    :toggle | :button | :dial | :lamp | :dimmed_lamp => 1
    :three_way | :encoder => 2
    :push_encoder => 3
    :selector => @positions
  }
}

// What a pin has to be able to do for this lead to be wired straight to it.
pub fn Control.need(self, index: Int) -> Ability {
  match @kind {
    :toggle | :button | :three_way | :selector => :input
    :encoder => :encoder
    :push_encoder => if index < 2 { :encoder } else { :input }
    :dial => :analog
    :lamp => :lamp
    :dimmed_lamp => :dimmer
  }
}

// A plain contact may sit in a grid, in place of having a pin of its own.
pub fn Control.is_plain(self, index: Int) -> Bool { @need(index) == :input and not @avoids_grid }

// The current that it takes from its board, in milliamps.
pub fn Control.draw(self) -> Int {
  if @kind.is_lamp() { @milliamps } else { 0 }
}

// Tells a control's leads apart. It's empty for a control that has only one.
pub fn Control.lead_name(self, index: Int) -> Text {
  match @kind {
    :three_way => if index == 0 { "up" } else { "down" }
    :selector => "pos {index + 1}"
    :encoder | :push_encoder => if index == 0 { "A" } else if index == 1 { "B" } else { "push" }
    else => ""
  }
}

// The control's name with the lead's, as in "FLAPS down". A lamp whose own name reads like that
// gets its kind too, as in "FLAPS DOWN (lamp)", so that their wires aren't mixed up.
pub fn Control.title(self, index: Int) -> Text {
  if @lead_count() == 1 and reads_like_a_wire(@name) { return "{@name} {@kind.tag()}" }
  "{@name} {@lead_name(index)}".trim()
}

fn Kind.tag(self) -> Text { "({@label.lower_ascii()})" }

// Whether a label could say this of a shared wire, or of another control's lead.
fn reads_like_a_wire(name: Str) -> Bool {
  said = name.lower_ascii()
  (start, last_word) = said.cut_last(' ')
  said is "ground" | "grid row" | "grid column" | "supply for dials"
    or last_word is some("up" | "down" | "a" | "b" | "push" | "common")
    or (start.ends_with(" pos") and last_word?.parse_digits(10) is not none)
    or Kind.all.any(kind => said.ends_with(kind.tag()))
}

pub fn Panel.control_names(self) -> List<Text> { @controls.map(control => control.name) }

pub fn Panel.lead(self, control: Control, index: Int) -> Lead {
  Lead { panel: @id, control: control.id, index }
}

pub fn Panel.leads(self, control: Control) -> List<Lead> {
  claim every lead: Lead {
    result.has(lead)
      == (lead.panel == @id
        and lead.control == control.id
        and 0 <= lead.index < control.lead_count())
  }

  claim result.all_distinct(lead => lead)

  List.filled_by(control.lead_count(), index => @lead(control, index))
}

pub fn Panel.all_leads(self) -> List<Lead> {
  claim every lead: Lead { result.has(lead) == promises.is_on(self, lead) }
  claim if @controls.all_distinct(control => control.id) { result.all_distinct(lead => lead) }

  proof lemmas.pieces_are_distinct(@controls, control => @leads(control))
  @controls.flat_map(control => @leads(control))
}
