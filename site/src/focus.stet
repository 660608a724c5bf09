// Who has the focus, and so gets the keys. It's the plan, until Tab moves on, or until a stamp's
// button, the slider or the Key takes it by appearing. Code only moves it from here.
import browser
import ./play
import ./toolbar { Action }

pub type Occasion =
  | starting_afresh
  | using(Action)
  | closing_the_key
  | nudging_the_slider
  | closing_a_review
  | clicking

// The id of the element that gets the focus, or none to leave it where it is.
fn holder_after(occasion: Occasion) -> Literal? {
  match occasion {
    :nudging_the_slider => "moment"

    // What these open takes the focus for itself.
    :using(:help | :go_over) => none

    // These mustn't take the keys away from the slider or the stamp.
    :using(:closer) | :closing_a_review if play.review is not none or play.stamp is not none => none

    // With no foot to work, whatever was clicked can have them.
    :clicking if not play.can_walk => none

    // If a button kept the focus, the next Space would press it again.
    else => "stage"
  }
}

pub fn after(occasion: Occasion) {
  if holder_after(occasion) is some(id) { Window.focus(id) }
}

// A click anywhere takes the focus from the plan.
pub fn follow_clicks() {
  // A scroll bar sends no `click`, so this waits for the button to come up.
  window.on_mouseup(event => if not opens_another_sheet(event) { after(:clicking) })

  // A context menu may swallow that.
  window.on_contextmenu(_ => after(:clicking))
}

// That click is about to end the walk, so the sheet's number keeps the focus.
fn opens_another_sheet(event: MouseEvent) -> Bool {
  number = event.target?.as<Element>()?.closest("[role=tab][aria-selected=false]:focus")
  event.button == 0 and number is not none
}
