import ../samples { crane }

test "a flight and a closure are kept until a day after they end" {
  var field = field_with_flight()
  field.close("manager", "crane", crane(0, 161))
  for (now, kept) in [(160, (1, 1)), (161, (0, 1)), (162, (0, 0))] {
    field.remove_expired(now + 86_400)
    expect field.flights.size() == kept.0 and field.closures.size() == kept.1
  }
}
