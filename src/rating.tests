// The health of a pump designed for 1,000 mL/s after these outputs.
fn health_after(outputs: [Flow]) -> Health {
  var rating = Rating.new(1000)
  for output in outputs { rating.add(output) }
  rating.health()
}

test "a pump is weak below 80% of its design flow" {
  expect health_after([]) == :unrated
  expect health_after([800]) == :good and health_after([799]) == :weak
}

test "a pump is weakening below 90% of its first rating, even above its design flow" {
  expect health_after([1200, 1200, 1200, 1080, 1080]) == :good
  expect health_after([1200, 1200, 1200, 1079, 1079]) == :weakening
}

test "a pump that has always been a little short isn't weakening" {
  expect health_after(List.filled(50, 850)) == :good
}

test "a decline that's slower than the kept outputs is still noticed" {
  expect health_after(List.filled_by(150, cycle => 1000 - cycle)) == :weakening
}

test "a repair clears WEAK" {
  expect health_after([1000, 1000, 1000, 500, 500, 990, 990]) == :good
}

test "a cycle's start and stop have to agree within 20% of the design flow" {
  expect Rating.new(1000).output_from(900, 1100) == 1000
  expect Rating.new(1000).output_from(900, 1101) is none
  expect Rating.new(1000).output_from(-30, 10) == 0
}
