import ./simulated { answers, series_of }

fn is_warned(missed: Size, total: Size) -> Bool {
  not failed_lines(answers(4, [(0.8, total - missed, missed)]), 0.2).is_empty()
}

test is_warned {
  3, 3    => true
  3, 6    => true
  50, 100 => true
  2, 2    => false
  2, 4    => false
  3, 7    => false
  50, 101 => false
}

test "only a line at or above the threshold is warned of" {
  series = answers(4, [(0.399999, 0, 5), (0.4, 1, 4), (0.8, 0, 3)])
  expect failed_lines(series, 0.4)
    == [Score { height: 0.4, missed: 4, total: 5 }, Score { height: 0.8, missed: 3, total: 3 }]
  expect failed_lines(series, none).is_empty()
}

test "trials at one height count together, whatever the number of tiles" {
  series = series_of([
    Tally { height: 0.6, tiles: 2, right: 1, wrong: 1 },
    Tally { height: 0.6, tiles: 4, right: 1, wrong: 2 },
    Tally { height: 0.7, tiles: 2, right: 4 },
    Tally { height: 0.7, tiles: 4, wrong: 3 },
    Tally { height: 0.8, tiles: 2, wrong: 3 },
    Tally { height: 0.8, tiles: 4, wrong: 3 },
  ])
  expect failed_lines(series, 0.2)
    == [Score { height: 0.6, missed: 3, total: 5 }, Score { height: 0.8, missed: 6, total: 6 }]
}
