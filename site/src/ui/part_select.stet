// A list of panels or boards to choose from, which shows the choice until another is made.
import ../rules/choices { Chosen }
import ../workshop

// `on.pick` gives a position among `options`.
pub view PartSelect(options: [Chosen], chosen: Chosen, on.pick: Int, ...select) {
  live position: Int = options.find(chosen).map(at => Int(at)) else -1

  <select value={@position} on.change={on.pick(value)} ...>
    for at, option in options key at { <option value={at}>{option.name}</option> }
    if @position == -1 {
      is_gone = chosen.part.name_in(workshop.parts) is none
      <option value="-1" disabled>
        "{chosen.name} ({if is_gone { "removed" } else { "removed or changed" }})"
      </option>
    }
  </select>
}
