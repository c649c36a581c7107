import ./samples { profile_of }

fn described(pairs: [(Int, Int)]) -> List<Text> {
  creases_of(Sheet(profile_of(pairs), 1, 80, 60)).map(crease => {
    Crease { from, to, fold } = crease
    "{from.row}{from.line}-{to.row}{to.line} {fold.name}"
  })
}

test "a straight profile is a plain accordion, whose edges aren't creases" {
  expect described([(0, 0), (100, 0)]) == ["01-11 ridge"]
}

test "a roof's zigzag is a ridge, and it reverses the pleat" {
  expect described([(0, 0), (50, 50), (100, 0)])
    == ["01-11 ridge", "10-11 ridge", "11-21 valley", "11-12 ridge"]
}

test "a trough's zigzag is a valley" {
  expect described([(0, 50), (50, 0), (100, 50)])
    == ["01-11 ridge", "10-11 valley", "11-21 valley", "11-12 valley"]
}
