fn from_whole_hours(hours: [Int]) -> HoursByKind {
  HoursByKind.each(kind => hours[Int(kind)] * 100)
}

expect used_for(:second, from_whole_hours([320, 240, 160, 80, 0, 0, 120]))
  == from_whole_hours([320, 240, 160, 60, 0, 0, 120])

expect used_for(:second, from_whole_hours([320, 240, 160, 80, 0, 0, 200]))
  == from_whole_hours([280, 240, 160, 40, 0, 0, 180])

expect used_for(:fifth, from_whole_hours([120, 120, 80, 200, 200, 240, 0]))
  == from_whole_hours([120, 120, 80, 200, 200, 230, 0])

test "a raise uses what it would if the rest were taken an hour at a time" (
  step: Step,
  spare: [u8; 7],
) {
  var used = Kind.all.map(kind => step.required(:kind(kind)) / 100)
  available = Kind.all.map(kind => used[Int(kind)] + spare[Int(kind)])
  while used.sum() < step.required(:total) / 100 {
    next = [6, 0, 1, 2, 3, 4, 5].first_where(at => used[at] < available[at]) else return
    used[next] += 1
  }

  expect used_for(step, from_whole_hours(available)) == from_whole_hours(used)
}
