// The stamp that a sheet gets when the walk is over, on a card with what to do next.
import ./going_over { GoOverIt }
import ./play
import ./rules/ending { Outcome }
import ./rules/notes { witness }
import ./rules/units { seconds }

table wording(outcome: Outcome) -> Str {
  :silent    => "Approved"
  :noted     => "Approved as noted"
  :too_late  => "Revise and resubmit"
  :shown_out => "Rejected"
  :objected  => "Objection lodged"
}

table epilogue(outcome: Outcome) -> Str {
  :silent    => "As far as anyone knows, you have been here all along."
  :noted     => "You are seated. It will be mentioned in the speeches."
  :too_late  => "The vows have begun. You are standing in the aisle, and in every photograph."
  :shown_out => "An usher has returned you to the puddle."
  :objected  => "The vicar has closed his book, and asks your left shoe to go on."
}

pub view StampCard(outcome: Outcome) {
  live next = if outcome.is_success() { play.sheet.next() } else { none }

  // The stamp goes at the other end of the nave from you, so that the scene can be seen.
  <section
    class="stamp-card"
    class.west={play.walk.foot().x > play.walk.nave.chancel_x() / 2}
    class.failed={not outcome.is_success()}
    aria-label="Verdict"
  >
    <h2 class="stamp">{wording(outcome)}</h2>
    if play.walk.objection() is some(heard) {
      <p class="witness" role="status">"{witness(heard.listener)} heard it in the hush."</p>
    }
    <p role="status">{epilogue(outcome)}</p>
    if outcome.is_success() {
      <p class="tally">
        "{play.walk.steps.size.with_noun("step", "steps")}, {play.notes.size.with_noun("note", "notes")}, "
        "{seconds(play.walk.time_to_spare())} to spare"
      </p>
      if @next is none {
        <p>"That was the last sheet. The reception has a parquet floor."</p>
      }
    }
    if play.walk.is_tracing { <p class="disclaimer">"A tracing, so it sets no record."</p> }
    // Space may still be held from the last stride, and mustn't press a button.
    <div class="row" on.keydown={if event.repeat { event.prevent_default() }}>
      if @next is some(next) {
        <button class="primary" autofocus on.click={play.move_on(next)}>"Next sheet"</button>
      }
      <button class.primary={@next is none} autofocus={@next is none} on.click={play.begin()}>
        "Try again"
      </button>
      if play.can_go_over { <GoOverIt/> }
    </div>
  </section>
}
