// The controls for going over a walk, but for the slider, which is on the order of service.
import ./focus
import ./play
import ./rules/review { Review }

const arrow_key_ms = 100

pub view GoOverIt() {
  <button class="go-over" aria-keyshortcuts="G" on.click={play.go_over()}>"Go over it"</button>
}

table nudge(key: Str) -> Int? {
  "ArrowLeft" or "ArrowDown" => -arrow_key_ms
  "ArrowRight" or "ArrowUp"  => arrow_key_ms
  else                       => none
}

// These keys work wherever the focus is.
pub fn press(event: KeyEvent) {
  review = play.review else return
  if nudge(event.key) is some(ms) {
    event.prevent_default()
    play.show_moment(review.moment + ms)
    focus.after(:nudging_the_slider)
  } else if event.key == "Escape" {
    play.close_review()
  }
}

pub view GoingOver(review: Review) {
  <section class="going-over" aria-label="Going over the walk">
    <p role="status">{review.line()}</p>
    <div>
      <Choice review={review} index={review.chosen - 1}>"Previous step"</Choice>
      <Choice review={review} index={review.chosen + 1}>"Next step"</Choice>
      <button on.click={play.walk_on(review.before_the_step())}>"Retake this step"</button>
      if play.shown.is_under_way() {
        <button on.click={play.walk_on(play.shown)}>"Walk on from here"</button>
      }
      <button class="close" on.click={play.close_review()}>"Close"</button>
    </div>
  </section>
}

// A button that was really disabled would drop the focus, at the first step or the last.
view Choice(review: Review, index: Int, children: view()) {
  <button aria-disabled={not review.can_choose(index)} on.click={play.choose_step(index)}>
    children()
  </button>
}
