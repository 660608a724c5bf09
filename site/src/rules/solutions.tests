test "each stored route is the one that the search finds" {
  sheet = Sheet.all[each(0..6)]
  found = route.find(sheet.nave()) else panic("this nave has no silent route")
  expect found.map(move => (Int(move.to.x), Int(move.to.y), Int(move.at))) == footfalls(sheet)
}

test "each route is still silent if any one step is a fifth of a second early or late" {
  sheet = Sheet.all[each(0..6)]
  for i in 0..route_for(sheet).size {
    for error in [-200, 200] {
      var clumsy = route_for(sheet)
      clumsy[i].at += error
      expect route.walked(sheet.nave(), clumsy).outcome == :silent
    }
  }
}
