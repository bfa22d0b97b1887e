import ../rules/cockpit { Cockpit }
import ../rules/samples { board, cockpit_of, control, lamp, move_of, pin, pins, toggles }

// What the first board offers the first panel, and the connections that come of it, which the
// cockpit's own rules have to accept.
fn wiring_in(sample: Cockpit) -> (Offer, List<Connection>) {
  panel = sample.parts.panels[0]
  var site = Site(sample.parts, sample.parts.boards[0], [])
  offer = site.offer(panel.id, jobs.left_on(panel, [])) else panic("nothing fits")
  var wired = copy sample
  wired.rewire(site.accept(offer, panel.id, jobs.left_on(panel, []))) catch _ {
    panic("the offer breaks a rule")
  }

  (offer, wired.connections)
}

fn offer_in(sample: Cockpit) -> Offer { wiring_in(sample).0 }

test "sixteen switches go on one connector of eight pins, as a grid" {
  plain = pins(8, [:input, :scan])
  offer = offer_in(cockpit_of([toggles(16)], [board("A", [plain, plain])]))
  expect (offer.controls.size, offer.connectors.size, offer.wires) == (16, 1, 8)
}

test "a grid is made long and thin if few pins can scan" {
  offer = offer_in(cockpit_of([toggles(16)], [board("A", [pins(2, [:scan]) + pins(8, [:input])])]))
  expect (offer.controls.size, offer.wires) == (16, 10)
}

test "a switch leaves the analog connector for a dial" {
  offer = offer_in(
    cockpit_of([toggles(2)], [board("A", [pins(4, [:input, :analog]), pins(4, [:input])])])
  )
  expect offer.connectors == [ConnectorId(2)]
}

test "a lamp doesn't take the only pin that a dial can use" {
  mounted = [lamp("L", 5), control("D", :dial)].list()
  (_, made) =
    wiring_in(cockpit_of([mounted], [board("A", [[[:lamp, :analog], [:lamp, :dimmer, :encoder]]])]))
  expect made.map(it => it.route) == [:direct(pin(1, 2)), :direct(pin(1, 1))]
}

test "a lamp that would pass the limit is left out, and a smaller one still goes in" {
  mounted = [lamp("L1", 70), lamp("L2", 31), lamp("L3", 30)].list()
  offer = offer_in(cockpit_of([mounted], [board("A", [pins(4, [:lamp])])]))
  expect (offer.controls.size, offer.milliamps) == (2, 100)
}

test "pins are given out in the panel's order, so a control that was moved in comes last" {
  var sample =
    cockpit_of([toggles(1), [control("HORN", :button)]], [board("A", [pins(2, [:input])])])
  sample.move_controls(move_of(sample, ["S1"], "P2"))
  sample.move_controls(move_of(sample, ["HORN", "S1"], "P1"))
  (_, made) = wiring_in(sample)
  expect made.map(it => (sample.parts.control(it.lead)?.name else "", it.route.own_pin()))
    == [("HORN", pin(1, 1)), ("S1", pin(1, 2))]
}
