// The state of the game on the page.
import ./rules/sheets { Sheet }
import ./rules/walk { Walk }

pub var sheet = Sheet.chapel
pub var walk = Walk(Sheet.chapel.nave())

pub fn open(chosen: Sheet) {
  @sheet = chosen
  @walk = Walk(chosen.nave())
}
