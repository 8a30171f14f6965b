import ./fixtures { measure }
import ./runs { Background }

// A sample that's changed for good from 350 K.
fn fragile(kelvin: Kelvin) -> Run { :measurement(measure(1, kelvin, irreversible_from: 350)) }

fn sturdy(kelvin: Kelvin) -> Run { :measurement(measure(2, kelvin)) }

fn empty(kelvin: Kelvin) -> Run {
  :background(Background { conditions: measure(1, kelvin).conditions, slot: 10, seconds: 60 })
}

test "below its limit, a sample may be measured in any order" {
  expect is_safe([fragile(349.999), fragile(280), sturdy(400), sturdy(280)])
}

test "heating to the limit comes after the cooler measurements, whoever it's for" {
  heating = each(fragile(350), sturdy(350), empty(350))
  expect is_safe([fragile(349.999), heating])
  expect not is_safe([heating, fragile(349.999)])
  expect not is_safe([sturdy(280), heating, sturdy(280), fragile(280)])
}

test "above its limit, a sample only gets warmer" {
  expect is_safe([fragile(360), empty(300), fragile(360), fragile(400)])
  expect not is_safe([fragile(400), fragile(360)])
}

test "the coolest first is safe" {
  expect coolest_first([fragile(400), empty(360), fragile(4)])
    == [fragile(4), empty(360), fragile(400)]
}

expect is_safe([])
