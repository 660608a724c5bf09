// One level: a floor plan, its congregation and its order of service.
import ./geometry { Point, Rect, Wall }
import ./noises { Cue, Source }
import ./seating { Seating, aisle_half_width, row_x }
import ./sound { Ms }

pub const entrance = Point(150, 0)
pub const side_aisle_width = 95

pub type EastEnd = apse | square

// A tower or a chapel, which is shut off from the nave and is only scenery.
pub data Annex { name: Text, floor: Rect }

// These lie in the aisle. They can be stepped over, but not on.
pub type Hazard = grate | tomb | dog

pub data Obstacle { hazard: Hazard, floor: Rect }

// While objections are invited, any squeak that's noticed is taken for one.
pub data Hush { from: Ms, until: Ms }

pub data Nave {
  title: Text,
  brief: Text,
  seating: Seating,
  cues: List<Cue>,
  vows_at: Ms,
  hush: Hush? = none,
  east_end: EastEnd = :apse,
  annexes: List<Annex> = [],
  walls: List<Wall> = [],
  obstacles: List<Obstacle> = [],
}

pub fn Nave.half_width(self) -> Int { @seating.half_width + side_aisle_width }

// The east end runs on from here for half the nave's width.
pub fn Nave.chancel_x(self) -> Int { row_x(@seating.rows + 2) }

pub fn Nave.seat(self) -> Point { Point(row_x(@seating.rows), seating.seat_y(-1)) }

// A foot that lands here, beside the front pew, has got you to your seat.
pub fn Nave.goal(self) -> Rect {
  front = row_x(@seating.rows)
  Rect { west: front - 45, north: -aisle_half_width, east: front + 45, south: aisle_half_width }
}

// You can sit down from anywhere in the aisle that's level with your seat, and from nowhere that's
// nearer to another row.
pub proof fn the_goal_is_beside_the_front_pew(nave: Nave, place: Point) {
  spec off_level = (place.x - row_x(nave.seating.rows)).abs()
  spec is_in_aisle = place.y.abs() <= aisle_half_width
  claim if is_in_aisle and off_level == 0 { nave.goal().has(place) }
  claim if nave.goal().has(place) { is_in_aisle and 2 * off_level < seating.row_spacing }
}

pub fn Nave.aisle(self) -> Rect { Rect { ..@goal(), west: 60 } }

pub fn Nave.can_stand_on(self, place: Point) -> Bool {
  // Nobody stands in the pews, or on the dog.
  claim if result { place.y.abs() <= aisle_half_width }
  claim if result {
    every obstacle in @obstacles { not obstacle.floor.has(place) }
  }

  @aisle().has(place) and not @obstacles.any(obstacle => obstacle.floor.has(place))
}

// They're in the order of the timetable.
pub fn Nave.sources(self) -> Set<Source> { Set.of(@cues.map(cue => cue.source())) }

pub fn Nave.is_hushed(self, now: Ms) -> Bool {
  @hush is some(hush) and hush.from <= now < hush.until
}
