import ./helpers { line }

fn length(text: Str) -> Beats { Beats.parse(text) else panic("a test misspelled a length") }

test "a length is a whole number or a fraction" {
  expect Beats.parse("2") == Beats { numerator: 2, denominator: 1 }
  expect Beats.parse("6/4") == Beats { numerator: 3, denominator: 2 }
}

test "a length is more than zero, and has only digits" {
  text = each("", "0", "0/2", "1/0", "-1", "+1", "1/", "/2", "1/2/3", "0.5", "9223372036854775808")
  expect Beats.parse(text) is none
}

test "a grid is as coarse as its lengths allow" {
  var grid = Grid {}
  for at, text in ["1/2", "2/3", "3/4", "5/6", "7"] {
    grid = grid.refined(length(text), line(at + 1)) else panic("twelfths are enough")
  }

  expect grid.ticks_per_beat == 12 and grid.ticks(length("5/6")) == 10
  expect grid.divided_at == line(3)
  expect [0, 1, 8, 12, 18, 24].map(ticks => grid.text(ticks)).join(" ") == "0 1/12 2/3 1 3/2 2"
}

test "a grid or a length that is too large to hold is refused" {
  grid = Grid { ticks_per_beat: 1 << 62 }
  expect grid.refined(length("1/3"), line(1)) is none and grid.ticks(length("2")) is none
}

test "refining a grid keeps the lengths that were on it" (grid: Grid, added: Beats) {
  finer = grid.refined(added, line(1)) else return
  expect finer.ticks_per_beat % grid.ticks_per_beat == 0
  expect finer.ticks_per_beat % added.denominator == 0
}
