// A scale along the foot of the plan, which shows how far the service has got and what's to come.
// While a walk is gone over, it's a slider, and ends where the clock stopped.
import ./play
import ./rules/nave { Nave }
import ./rules/units { exact_seconds }

pub view OrderOfService() {
  if play.review is some(review) {
    <div class="service slider">
      <Scale until={review.walk.now}>
        <input
          id="moment"
          type="range"
          aria-label="Moment"
          aria-valuetext={exact_seconds(review.moment)}
          min="0"
          max={review.walk.now}
          value={Int(review.moment)}
          on.input={play.show_moment(value)}
          autofocus
        />
      </Scale>
      <span class="moment" aria-hidden="true">{exact_seconds(review.moment)}</span>
    </div>
  } else {
    <div class="service" role="img" aria-label="The order of service">
      <Scale until={play.walk.nave.vows_at}></Scale>
      "Vows"
    </div>
  }
}

view Scale(until: Int, children: view()) {
  live nave = play.sheet.nave()

  <div class="scale">
    for i, cue in @nave.cues.filter(cue => cue.at <= until) key i {
      <i
        class="cue"
        style.left="{percent(cue.at, until)}%"
        style.height="{cue.noise.reach / 180}px"
      ></i>
    }
    if @nave.hush is some(hush) and hush.from < until {
      <span
        class="hush"
        style.left="{percent(hush.from, until)}%"
        style.width="{percent(hush.until, until) - percent(hush.from, until)}%"
      >
        "Hush"
      </span>
    }
    <i class="elapsed" style.width="{percent(play.shown.now, until)}%"></i>
    children()
  </div>
}

fn percent(time: Int, until: Int) -> F64 { min(F64(time) * 100.0 / F64(until), 100.0) }

// The vicar starts on his question this long before the hush.
const invitation_ms = 6000

pub fn vicars_words(nave: Nave, now: Int) -> Text? {
  hush = try nave.hush
  if now < hush.from - invitation_ms or now >= hush.until { return none }
  if now < hush.from {
    return "“If anyone knows a reason why these two may not marry, speak now…”"
  }

  "The long hush, for {(hush.until - now).ceil_div(1000)} s more. If noticed, you object."
}
