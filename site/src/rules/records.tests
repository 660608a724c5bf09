test "quiet beats quick, and quick breaks a tie" {
  var records = Records {}
  for (notes, ms_to_spare) in [(2, 9000), (1, 100), (1, 300), (1, 200), (3, 50_000)] {
    records.add(:chapel, Score { notes, ms_to_spare })
  }

  expect records.of(:chapel) == Score { notes: 1, ms_to_spare: 300 }
  expect records.first_unfinished() == :parish
}
