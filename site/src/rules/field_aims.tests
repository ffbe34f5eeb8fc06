import ./farm { Place }

test "saved text is read as each bale's bearing and strength, in order" {
  text = `[{"bearing":0,"strength":100},{"bearing":359,"strength":10},{"bearing":7,"strength":55}]`
  expect restore(text, Place.home_paddock.field()) == [Aim(0, 100), Aim(359, 10), Aim(7, 55)]
}

test "a field with nothing saved has its opening aims" {
  expect restore(none, Place.home_paddock.field()) == [Aim(90, 50), Aim(99, 50), Aim(80, 50)]
}

test "text that's damaged, out of range or for other bales gives the opening aims" {
  good = `{"bearing":1,"strength":20}`
  bad_aims = [
    `{"bearing":360,"strength":20}`,
    `{"bearing":-1,"strength":20}`,
    `{"bearing":1,"strength":9}`,
    `{"bearing":1,"strength":101}`,
    `{"bearing":1.5,"strength":20}`,
    `{"bearing":1}`,
    "null",
    `{"bearing":99999999999999999999,"strength":20}`,
  ]

  texts: List<Text> = ["", "[]", good, "[{good},{good}]", "[{good},{good},{good},{good}]"]
  field = Place.home_paddock.field()
  for text in texts + ["[{good},{good},{good}"] + bad_aims.map(bad => "[{good},{bad},{good}]") {
    expect (text, restore(text, field)) == (text, [Aim(90, 50), Aim(99, 50), Aim(80, 50)])
  }
}
