// A scale along the foot of the plan, which shows how far the service has got and what's to come.
import ./play
import ./rules/nave { Nave }

pub view OrderOfService() {
  live nave = play.sheet.nave()

  <div class="service" role="img" aria-label="The order of service">
    <div class="scale">
      for i, cue in @nave.cues key i {
        <i
          class="cue"
          style.left="{percent(@nave, cue.at)}%"
          style.height="{cue.noise.reach / 180}px"
        ></i>
      }
      if @nave.hush is some(hush) {
        <span
          class="hush"
          style.left="{percent(@nave, hush.from)}%"
          style.width="{percent(@nave, hush.until - hush.from)}%"
        >
          "Hush"
        </span>
      }
      <i class="elapsed" style.width="{percent(@nave, play.walk.now)}%"></i>
    </div>
    "Vows"
  </div>
}

fn percent(nave: Nave, time: Int) -> F64 { min(F64(time) * 100.0 / F64(nave.vows_at), 100.0) }

// The vicar starts on his question this long before the hush.
const invitation_ms = 6000

pub fn vicars_words(nave: Nave, now: Int) -> Text? {
  hush = try nave.hush
  if now < hush.from - invitation_ms or now >= hush.until { return none }
  if now < hush.from {
    return "“If anyone knows a reason why these two may not marry, speak now…”"
  }

  "The long hush, for {(hush.until - now).ceil_div(1000)} s more. If noticed, you object."
}
