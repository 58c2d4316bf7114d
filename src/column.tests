fn finished(edit column: Column, months: Size) -> (List<Mark>, Tally) {
  var marks = List<Mark>(), total = Tally.empty(2)
  column.finish(months, edit marks, edit total)
  (marks, total)
}

fn mark_for(points: Size, wins: [Int]) -> Mark {
  var column = Column(2, points, points)
  for contract, count in wins { column.add_wins(contract, 0, count) }
  finished(edit column, 1).0[0]
}

test "a cell has a capital only if one contract wins all of it" {
  expect mark_for(9, [0, 9]) == :wins_all(1)
  expect mark_for(9, [0, 8]) == :wins_most(1)
  expect mark_for(9, [5, 4]) == :wins_most(0)
  expect mark_for(9, [4, 4]) == :wins_most(0)
  expect mark_for(9, [1, 3]) == :tied
  expect mark_for(1, [0, 0]) == :tied
}

test "a run is shared among the bands that it crosses, and isn't carried to the next column" {
  var column = Column(2, 41, 4)
  column.add_run(0, 5, 33)
  column.add_run(1, 33, 41)
  (marks, total) = finished(edit column, 1)
  expect marks[..3] == [:tied, :wins_most(0), :wins_all(0)]
  expect marks[7..] == [:wins_all(0), :wins_most(1), :wins_all(1), :wins_all(1)]
  expect total == Tally { points: 41, wins: [28, 8] }

  expect finished(edit column, 3)
    == (List.filled(11, Mark.tied), Tally { points: 123, wins: [0, 0] })
}
