test "a team cancels its own flight until it departs, and the manager while it's on the ground" {
  var field = field_with_flight()
  expect field.cancel("blue", red_flight, now: 0) fails :forbidden
  expect field.cancel("red", red_flight, now: 100) fails :departed
  expect field.cancel("manager", red_flight, now: each(100, 130, 160)) fails :airborne

  (caller, now) = each(("red", 99), ("manager", 99), ("manager", 161))
  field.cancel(caller, red_flight, now)
  expect field.cancel(caller, red_flight, now) fails :missing
}

test "only the manager says that a flight is grounded, which removes it at any time" {
  var field = field_with_flight()
  (team, now) = (each("red", "blue"), each(99, 100, 130, 160, 161))
  expect field.cancel(team, red_flight, now, is_grounded: true) fails :forbidden
  field.cancel("manager", red_flight, now, is_grounded: true)
  expect field.cancel(each(team, "manager"), red_flight, now, is_grounded: true) fails :missing
}
