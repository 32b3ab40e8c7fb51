fn ending_after(suppers: [Size]) -> Ending? {
  var joey = Joey.new()
  for supper in suppers { joey.pass_night(supper) }
  joey.ending()
}

test "the joey is grown after ten nights, unless three of them were hungry" {
  expect ending_after([7, 8, 9, 10, 11, 12, 13, 14, 15]) is none
  expect ending_after([6, 7, 9, 10, 11, 12, 13, 14, 15, 16]) == :grown
  expect ending_after([6, 7, 9, 10, 11, 12, 13, 14, 15, 15]) == :starved
  expect ending_after([0, 0, 0]) == :starved
}
