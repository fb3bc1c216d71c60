test "draws a triangle, with its ends and middle labeled" {
  picture = draw([0.0, 0.0, 1.0, 0.0, 0.0], position => position.to_fixed(1))
  lines = picture.lines()
  expect lines.size == 10
  expect lines[0] == " ".repeat(29) + "▂▄▆█▆▄▂"  // It rises by 64 eighths in 32 columns.
  expect lines[9] == "1.0{" ".repeat(28)}2.0{" ".repeat(28)}3.0"
}

test "a spike that's narrower than a column still shows" {
  var powers = List.filled(1000, 0.01)
  powers[each(0, 333, 508, 999)] = 1.0
  expect draw(powers, _ => "").lines()[0].trim() == "█"
}
