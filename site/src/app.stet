// Late, With Wet Shoes: the page, laid out as one sheet of an architect's drawings.
import widgets/tabs
import ./audio/speaker { Speaker, WebAudio }
import ./chance_chart { ChanceChart }
import ./going_over { GoOverIt }
import ./order_of_service { OrderOfService, vicars_words }
import ./play
import ./rules/sheets { Sheet }
import ./stage { Stage }
import ./stamp { StampCard }
import ./title_block { TitleBlock }
import ./toolbar { CloserButton, Toolbar }

with Speaker = WebAudio {}

fn banner() -> Text? {
  if play.review is not none { return vicars_words(play.walk.nave, play.shown.now) }
  if play.is_paused { return "Paused. Press the plan to go on." }
  if play.mode == :watching {
    return "The draftsman is walking it. Press the plan to try for yourself."
  }

  if play.stamp is not none { return none }
  if vicars_words(play.walk.nave, play.walk.now) is some(words) { return words }
  match try play.fumble {
    :too_soon => "Hold while the leg stretches, and then release."
    :nowhere_to_go => "There's no room for a step there. Aim farther, or to one side."
  }
}

// The strip under the plan.
view Timing() {
  <div class="timing" class.playing={play.mode == :playing}>
    if play.review is some(review) {
      <ChanceChart shown={review.chart()} mark_name="Step {review.chosen + 1}"/>
    } else if play.chances_ahead() is some(ahead) {
      <ChanceChart shown={ahead} mark_name="Now"/>
    }
    if play.walk.is_tracing { <strong class="tracing">"Tracing"</strong> }
    <OrderOfService/>
    if play.can_go_over and play.stamp is none { <GoOverIt/> }
    <CloserButton/>
  </div>
}

view Page() {
  <main
    class="dark"
    on.keydown={
      going_over.press(event)
      toolbar.press(event)
    }
  >
    <header>
      <h1>"Late, With Wet Shoes"</h1>
      <tabs.Tabs
        id="sheets"
        aria-label="Sheets"
        items={Sheet.all}
        selected={play.sheet}
        on.select={play.open(value)}
      >
        view label(sheet) {
          <span class="sr-only">"Sheet "</span>
          "{sheet.number()}"
          if play.best_on(sheet) is some(best) {
            <span class="seal" aria-hidden="true">
              if best.notes == 0 { "★" } else { "✓" }
            </span>
          }
        }
      </tabs.Tabs>
      <Toolbar/>
    </header>
    // Tab goes straight on to the plan, since no key does anything on the panel round it.
    <tabs.Panel id="sheets" class="drawing" tabindex="-1">
      <div class="board" class.hushed={play.walk.nave.is_hushed(play.shown.now)}>
        <Stage/>
        if banner() is some(words) { <p class="banner" role="status">{words}</p> }
        if play.stamp is some(outcome) { <StampCard outcome={outcome}/> }
      </div>
      <Timing/>
      <TitleBlock/>
    </tabs.Panel>
  </main>
}
