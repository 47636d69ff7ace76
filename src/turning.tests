// Adding spreads, deleting them and turning between them.
import ./driver { screen_after, spreads_after }
import ./keys { right }

test "spreads are added after the current one, turned and deleted" {
  expect spreads_after("rnr[nr") == ["1", "3", "2"]
  expect spreads_after("rnr[[r]]b") == ["(1|3)", "(2/4)"]
  expect spreads_after("rnrD") == ["1"] and spreads_after("rD") == ["blank"]
  expect screen_after("rnr[").contains("Spread 1 of 2")
}

test "a new spread is of the current kind, and one that's turned to has its first picture selected" {
  expect spreads_after("tn") == ["blank + blank", "blank + blank"]
  expect spreads_after("tnt[]n") == ["blank + blank", "blank", "blank"]
  expect spreads_after("rtn[b") == ["blank + (1/2)", "blank + blank"]
  expect spreads_after("rtD") == ["blank"]
}

test "D deletes just this spread, and turns to the one that takes its place" {
  expect spreads_after("rnrnr[D") == ["1", "3"]
  expect spreads_after("rnrnr[Db") == ["1", "(3/2)"]
}

test "a selection doesn't carry over to another spread or version" {
  expect spreads_after("rrnrr[b") == ["((1/5)|2)", "(3|4)"]
  expect spreads_after("rrnrrDb") == ["((1/3)|2)"]
  expect spreads_after("rrxu{right}Ub") == ["(1/2)"]
}
