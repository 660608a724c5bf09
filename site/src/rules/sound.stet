// How sound spreads. A wave is described twice, once as an ear meets it and once as the ring that's
// drawn, and `rings_show_what_is_heard` proves that the two agree.
import ./geometry { Cm, Point, Wall, distance, squared_distance }

// Milliseconds into the service, which lasts a minute or two.
pub type Ms = Int where 0 <= it <= 100_000_000

// Sound crosses this cathedral at a jog: 2.5 meters a second.
pub const ms_per_cm = 4

// A wave sounds for `length` from `start`, and dies away `reach` centimeters from its center. An
// echo is centered behind the wall that it comes off.
pub data Wave { center: Point, start: Ms, length: Ms, reach: Cm, off: Wall? = none }
  where length > 0

// An echo is the same sound over again, from its mirror image in the wall.
pub spec fn is_echo(echo: Wave, direct: Wave, wall: Wall) -> Bool {
  echo.off == wall
    and geometry.is_mirror_image(echo.center, direct.center, wall)
    and (echo.start, echo.length, echo.reach) == (direct.start, direct.length, direct.reach)
}

pub spec fn is_sound_and_echoes(waves: [Wave], direct: Wave, walls: [Wall]) -> Bool {
  waves.size == walls.size + 1
    and waves[0] == direct
    and every i in 0..walls.size { is_echo(waves[i + 1], direct, walls[i]) }
}

// A sound, followed by its echo off each wall. An echo doesn't echo again.
pub fn Wave.with_echoes(self, walls: [Wall]) -> List<Wave> {
  claim is_sound_and_echoes(result, self, walls)
  claim every wave in result { wave.start == @start }

  [self] + walls.map(wall => Wave { ..self, center: wall.mirror(@center), off: wall })
}

// A wave is as loud as the distance that it has left to go.
pub fn Wave.loudness_at(self, ear: Point) -> Int {
  spec left_to_go = @reach - distance(@center, ear)
  spec misses_its_wall = @off is some(wall) and not wall.is_between(@center, ear)
  claim result == if left_to_go < 0 or misses_its_wall { 0 } else { left_to_go }

  if is_in_view(@center, @off, ear) { max(@reach - distance(@center, ear), 0) } else { 0 }
}

pub fn Wave.arrival_at(self, ear: Point) -> Ms {
  // It goes 250 cm in every 1000 ms.
  claim (result - @start) * 250 == distance(@center, ear) * 1000

  @start + distance(@center, ear) * ms_per_cm
}

pub fn Wave.is_washing_over(self, ear: Point, now: Ms) -> Bool {
  @loudness_at(ear) > 0 and @arrival_at(ear) <= now < @arrival_at(ear) + @length
}

fn is_in_view(center: Point, off: Wall?, point: Point) -> Bool {
  wall = off else return true
  wall.is_between(center, point)
}

// The floor between two circles. An echo's ring is cut down to the fan that its wall throws.
pub data Ring { center: Point, inner: Cm, outer: Cm, reach: Cm, off: Wall? }

pub fn Ring.has(self, point: Point) -> Bool {
  is_in_view(@center, @off, point)
    and @inner * @inner <= squared_distance(@center, point) < @outer * @outer
}

// There's no ring before the wave starts, or once it has died away.
pub fn Wave.ring_at(self, now: Ms) -> Ring? {
  // The drawing goes by these to show how loud the ring is, and which wall it came off.
  claim if result is some(ring) {
    (ring.center, ring.reach, ring.off) == (@center, @reach, @off)
  }

  inner = radius_after(now - @start - @length)
  outer = min(radius_after(now - @start), @reach)
  if inner >= outer { return none }
  Ring { center: @center, inner, outer, reach: @reach, off: @off }
}

fn radius_after(elapsed: Int) -> Int {
  if elapsed < 0 { 0 } else { elapsed / ms_per_cm + 1 }
}

pub proof fn rings_show_what_is_heard(wave: Wave, ear: Point, now: Ms) {
  claim wave.is_washing_over(ear, now) == (wave.ring_at(now) is some(ring) and ring.has(ear))

  outer = min(radius_after(now - wave.start), wave.reach)
  geometry.inside_circle(wave.center, ear, max(outer, 0))
  geometry.inside_circle(wave.center, ear, radius_after(now - wave.start - wave.length))
}
