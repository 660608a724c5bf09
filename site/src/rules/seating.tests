test "a chart seats guests and aunts on both sides, and the wedding party in front" {
  seating = read_chart("""
    o ..
    . ..
    ====
    . M.
    . ..
    """)

  expect (seating.rows, seating.half_width) == (4, 225)
  expect seating.pews.map(pew => pew.row) == [1, 1, 3, 3, 4, 4]
  expect seating.listeners == [
    Listener { role: :guest, row: 1, ear: Point(380, -195) },
    Listener { role: :aunt("Maud"), row: 3, ear: Point(570, 135) },
    Listener { role: :bride, row: 7, ear: Point(950, -45) },
    Listener { role: :groom, row: 7, ear: Point(950, 45) },
    Listener { role: :vicar, row: 7, ear: Point(1045, 0) },
  ]
}
