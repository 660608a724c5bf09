// What's on the canvas so far, which the next thing has to keep clear of.
//
// A small window may have no room. A stand-in or a caption then takes any room that's off the
// dials, though it hides a head. Whatever still has none stays where it was wanted, but for a
// remark, which is left out.
import ./dial { Dial }
import ./pixels { Patch }
import ./room

pub type Space { canvas: Patch, taken: List<Patch> = [], pub readonly dials: List<Dial> = [] }

pub fn Space.new(canvas: Patch) -> Space { Space { canvas } }

pub fn Space.add(edit self, patch: Patch) { @taken.push(patch) }

// It takes up all of any room that was found for it, which rounding can make a pixel larger.
pub fn Space.add_dial(edit self, dial: Dial, found: Patch? = none) {
  @taken.push(found else dial.patch)
  @dials.push(dial)
}

pub fn Space.room_near(self, wanted: Patch) -> Patch? { room.find(wanted, @taken, @canvas) }

pub fn Space.room_anywhere(self, wanted: Patch) -> List<Patch> {
  room.everywhere(wanted, @taken, @canvas)
}

pub fn Space.room_off_the_dials(self, wanted: Patch) -> Patch? {
  room.find(wanted, @dials.map(dial => dial.patch), @canvas)
}
