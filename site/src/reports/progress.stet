// How far the work on something has got.
import ../rules/connections { Connection }

pub table Progress | label: Str {
  unwired          | "Needs pins"
  planned          | "Planned"
  soldered         | "Soldered"
}

pub fn of_connection(made: Connection) -> Progress {
  if made.is_soldered { :soldered } else { :planned }
}

// A control has got only as far as the lead that's furthest behind.
pub fn of_control(lead_count: Int, made: [Connection]) -> Progress {
  if made.size < lead_count { return :unwired }
  if made.all(it => it.is_soldered) { :soldered } else { :planned }
}
