import ./route
import ./solutions { route_for }

test "quiet beats quick, and quick breaks a tie" {
  var records = Records {}
  for (notes, ms_to_spare) in [(2, 9000), (1, 100), (1, 300), (1, 200), (3, 50_000)] {
    records.add(:chapel, Score { notes, ms_to_spare })
  }

  expect records.of(:chapel) == Score { notes: 1, ms_to_spare: 300 }
  expect records.first_unfinished() == :parish
}

test "a silent walk has a score, unless it was taken up again" {
  (nave, moves) = (Sheet.chapel.nave(), route_for(:chapel))
  walk = route.walked(nave, moves)
  expect score_of(walk) == Score { notes: 0, ms_to_spare: 45_852 }

  var tracing = walk.traced_to(each(0, 7460, 14_148))
  route.follow(edit tracing, moves, 20_000)
  expect tracing.outcome == :silent and score_of(tracing) is none
}
