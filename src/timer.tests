fn credited(awake: Size, component: Size, start: Size, end: Size) -> Outcome {
  Outcome { awake, credit: Credit { component, start, end } }
}

fn uncredited(awake: Size) -> Outcome { Outcome { awake, credit: none } }

test "the first settling period is awake, and is nobody's fault" {
  var timer = Timer.new(10)
  expect timer.advance(:only(0), 4) == uncredited(4)
  expect timer.advance(:nobody, 100) == credited(10, 0, 10, 14)
}

test "a lone run is credited with itself and its settling time" {
  var timer = Timer.new(10)
  expect timer.advance(:nobody, 50) == uncredited(10)
  expect timer.advance(:only(3), 5) == credited(5, 3, 50, 55)
  expect timer.advance(:nobody, 4) == credited(4, 3, 55, 59)
  expect timer.advance(:nobody, 20) == credited(6, 3, 59, 65)
  expect timer.advance(:nobody, 20) == uncredited(0)
}

test "credit waits until the others have settled" {
  var timer = Timer.new(10)
  _ = timer.advance(:nobody, 50)
  expect timer.advance(:several, 5) == uncredited(5)
  expect timer.advance(:only(1), 12) == credited(12, 1, 65, 67)
  expect timer.advance(:only(0), 1) == uncredited(1)
  expect timer.advance(:nobody, 20) == credited(10, 0, 77, 78)
}

test "with no settling period, the phone sleeps as soon as it's quiet" {
  var timer = Timer.new(0)
  expect timer.advance(:nobody, 1) == uncredited(0)
  expect timer.advance(:only(0), 1) == credited(1, 0, 1, 2)
  expect timer.advance(:nobody, 1) == uncredited(0)
}
