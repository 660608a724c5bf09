// The draftsman's own route down each aisle. These came from `route.find`, which is too slow for
// the compiler to run. If you change a nave, solutions.tests fails and shows its new route.
import ./geometry { Point }
import ./route { Move }
import ./sheets { Sheet }

// The compiler walks each route to work this out.
const solved = Sheet.all.filter(sheet => route.is_silent(sheet.nave(), route_for(sheet)))

// Every aisle has a silent route that can be completed before the vows.
claim every sheet: Sheet { solved.has(sheet) }

pub fn route_for(sheet: Sheet) -> List<Move> {
  footfalls(sheet).map(((x, y, at)) => Move { to: Point(x, y), at })
}

fn footfalls(sheet: Sheet) -> List<(Int, Int, Int)> {
  match sheet {
    :chapel => [
      (225, 55, 572), (275, 55, 1422), (325, 55, 2272), (475, 55, 3522), (625, 55, 7460),
      (725, 55, 8510), (850, 0, 9704), (975, -55, 10898), (1075, -55, 11948), (1150, -55, 12898),
      (1300, -55, 14148),
    ]
    :parish => [
      (200, 55, 496), (275, 55, 1446), (325, 55, 2296), (375, 55, 3146), (425, 55, 4112),
      (525, 0, 5228), (600, 55, 6250), (675, 55, 7200), (750, 55, 8972), (800, 55, 14016),
      (925, 55, 16176), (1025, -55, 17418), (1150, -55, 18584), (1275, 0, 19778), (1400, 0, 24608),
      (1475, 0, 25712),
    ]
    :abbey => [
      (175, 55, 440), (250, 55, 2060), (300, 55, 3988), (400, 55, 5038), (475, 55, 5988),
      (625, 55, 9624), (675, 55, 15748), (800, 0, 16942), (900, 55, 22576), (1050, 55, 23826),
      (1150, 55, 28352), (1200, 55, 29202), (1325, 55, 30352), (1375, 0, 34020), (1450, 0, 39564),
      (1600, 0, 40936), (1675, 55, 42136),
    ]
    :minster => [
      (200, 55, 2220), (250, 55, 3364), (350, 55, 8304), (500, 55, 12072), (650, 55, 13322),
      (725, 55, 14272), (775, 55, 15122), (925, 55, 16632), (975, 55, 17482), (1100, 0, 20512),
      (1225, -55, 21706), (1350, -55, 26644), (1475, 0, 27838), (1625, 0, 33012), (1775, 0, 34262),
    ]
    :basilica => [
      (275, -55, 3516), (425, -55, 8740), (475, -55, 10940), (525, -55, 13260), (575, -55, 14110),
      (650, -55, 15060), (800, -55, 16310), (925, 0, 17504), (1075, 0, 24172), (1175, 0, 25222),
      (1325, 0, 27040), (1400, 0, 28472), (1500, 0, 33724), (1625, 0, 34874), (1775, 0, 36124),
    ]
    :cathedral => [
      (200, 0, 400), (250, 0, 1250), (325, 0, 4100), (450, 0, 5250), (500, 0, 6100),
      (575, 0, 7050), (625, 0, 12856), (750, 0, 16344), (875, 0, 18024), (1025, 0, 19274),
      (1125, 0, 20324), (1200, 0, 24376), (1300, -55, 25708), (1425, -55, 31592),
      (1550, -55, 32896),
      (1675, 0, 34090), (1775, 0, 35200), (1850, 55, 36222), (1950, 55, 48388),
    ]
  }
}
