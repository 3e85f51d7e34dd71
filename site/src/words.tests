import ./rules/helpers { allosaur, hollow, small_slab }
import ./rules/survey { survey }

test "the advice asks for four prints only if four can be chalked, and otherwise counts them" {
  (free, chosen, chalked) = (each(1..=6), each(none, some(0)), each(none, some(0), some(1)))
  var slab = small_slab()
  for i in 0..free { slab.prints.push(hollow(400.0 + 50.0 * F64(i), 550.0)) }
  said = advice(survey([allosaur()], slab), chosen, chalked)
  expect said.contains("four prints") == (free >= 4)
  expect said.starts_with("Only {free} print") == (free < 4)
}
