// Tries every pairing, and returns the fewest needs that one leaves out.
fn fewest_left_out(pins: [List<Ability>], needs: [Ability]) -> Int {
  need = needs.first() else return 0
  var fewest = 1 + fewest_left_out(pins, needs[1..])
  for index, pin in pins {
    if pin.has(need) {
      fewest = min(fewest, fewest_left_out(pins[..index].list() + pins[index + 1..], needs[1..]))
    }
  }

  fewest
}

test "the shortfall is what the best pairing leaves out" (
  pins: [List<Ability>; 5],
  needs: [Ability; 5],
) {
  var balance = Balance()
  for pin in pins { balance.add_pin(pin) }
  for need in needs[..3] { balance.add_need(need) }
  expect (balance.spare_inputs(1) >= 1)
    == (fewest_left_out(pins, needs[..3].list() + [:scan, :input]) == 0)
  for need in needs[3..] { balance.add_need(need) }
  expect balance.shortfall() == fewest_left_out(pins, needs)
}

test "a pin that can do two things only does one of them" {
  var balance = Balance()
  balance.add_pin([:analog, :lamp])
  balance.add_pin([:input])
  balance.add_need(:analog)
  expect balance.shortfall() == 0
  balance.add_need(:lamp)
  expect balance.shortfall() == 1
}
