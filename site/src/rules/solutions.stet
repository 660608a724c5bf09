// The draftsman's own route down each aisle. These came from `route.find`, which is too slow for
// the compiler to run. If you change a nave, solutions.tests fails and shows its new route.
import ./geometry { Point }
import ./route { Move }
import ./sheets { Sheet }

// The compiler walks each route to work this out.
const solved =
  Sheet.all.filter(sheet => route.walked(sheet.nave(), route_for(sheet)).outcome == :silent)

// Every aisle has a silent route that can be completed before the vows.
claim every sheet: Sheet { solved.has(sheet) }

pub fn route_for(sheet: Sheet) -> List<Move> {
  footfalls(sheet).map(((x, y, at)) => Move { to: Point(x, y), at })
}

fn footfalls(sheet: Sheet) -> List<(Int, Int, Int)> {
  match sheet {
    :chapel => [
      (225, 55, 572), (275, 55, 1422), (325, 55, 2272), (475, 55, 3522), (625, 55, 7460),
      (725, 55, 8510), (850, 0, 9704), (975, -55, 10898), (1075, -55, 11948), (1150, -55, 12898),
      (1300, -55, 14148),
    ]
    :parish => [
      (225, 55, 572), (275, 55, 1422), (325, 55, 2272), (375, 55, 3122), (475, -55, 4932),
      (625, -55, 6182), (675, -55, 7032), (725, -55, 9272), (775, -55, 10122), (825, -55, 14464),
      (925, 0, 15780), (1025, 55, 16886), (1125, 55, 17936), (1175, 55, 18786), (1300, 55, 19936),
      (1425, 0, 24628), (1475, 0, 25524),
    ]
    :abbey => [
      (175, 55, 440), (250, 55, 2060), (325, 55, 4240), (425, 55, 5290), (450, 0, 6180),
      (600, 0, 8744), (750, 0, 10056), (875, 0, 11206), (950, 0, 12156), (1075, 0, 15324),
      (1200, 55, 16932), (1275, 55, 18028), (1425, 55, 23728), (1525, 55, 27052), (1625, 55, 28102),
      (1675, 55, 30736),
    ]
    :minster => [
      (200, 55, 2220), (250, 55, 3364), (350, 55, 8304), (500, 55, 12072), (625, 0, 13266),
      (725, 0, 14316), (850, 0, 17120), (1000, 0, 20320), (1125, -55, 21696), (1175, -55, 22546),
      (1325, -55, 26720), (1450, 0, 27914), (1600, 0, 32952), (1650, 0, 33802), (1775, 0, 34952),
    ]
    :basilica => [
      (200, 55, 3228), (350, 55, 8440), (450, 55, 13176), (600, 55, 15988), (700, 55, 17038),
      (775, 55, 17988), (925, 55, 23428), (975, 55, 24278), (1075, 0, 25384), (1225, 0, 27004),
      (1275, 0, 30668), (1400, 0, 33524), (1500, 0, 34574), (1625, 55, 35768), (1675, 55, 36618),
      (1775, 55, 38260),
    ]
    :cathedral => [
      (200, 0, 400), (250, 55, 1346), (300, 55, 2196), (350, 55, 4084), (450, 55, 5204),
      (500, 55, 6054), (550, 0, 7000), (625, 0, 12856), (775, 0, 17688), (900, 55, 18882),
      (950, 55, 23872), (1075, 55, 25022), (1175, 55, 26072), (1250, 55, 30628), (1375, 55, 32020),
      (1500, 0, 33214), (1575, 0, 34164), (1625, 0, 35428), (1650, -55, 39040), (1725, -55, 49312),
      (1775, -55, 50162), (1900, 0, 54644), (1950, 0, 62532),
    ]
  }
}
