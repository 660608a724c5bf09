// The boxes along the foot of the sheet.
import ./going_over { GoingOver }
import ./play
import ./rules/units { meters, seconds }
import ./rules/walk { notes_allowed }

pub view TitleBlock() {
  <footer>
    if play.review is some(review) {
      <GoingOver review={review}/>
    } else {
      <section class="brief">
        <h2>{play.walk.nave.title}</h2>
        <p>{play.walk.nave.brief}</p>
      </section>
    }
    if play.mode != :playing { <Invitation/> } else { <Notes/> }
    <Readings/>
  </footer>
}

view Invitation() {
  <section class="invitation">
    <p>
      <span>
        "You are late for the wedding, your shoes are soaked, and your seat is at the front."
      </span>
      <strong>"Aim a footprint, hold, and release to step."</strong>
    </p>
    <div class="row">
      <button class="primary" on.click={play.begin()}>"Slip in"</button>
      <button on.click={play.begin(as_mode: :watching)}>"Watch a silent route"</button>
    </div>
  </section>
}

view Notes() {
  <section class="notes">
    <div>
      <h2>"Draftsman's notes"</h2>
      if play.notes.is_empty() {
        <p>"Nothing to report. After {notes_allowed} notes, the next gets you shown out."</p>
      }
      <ol aria-live="polite">
        for note in play.notes {
          <li><span>{note.finding}</span>" "<em>{note.remark}</em></li>
        }
      </ol>
    </div>
  </section>
}

view Readings() {
  live elapsed = if play.mode == :rehearsing { 0 } else { play.shown.now }
  live seconds_left = max(play.walk.nave.vows_at - @elapsed, 0).ceil_div(1000)
  live cm_left = max(play.walk.nave.goal().west - play.shown.foot().x, 0)

  <dl class="readings">
    <div>
      <dt>"Vows in"</dt><dd id="clock" class.urgent={@seconds_left <= 10}>"{@seconds_left} s"</dd>
    </div>
    <div>
      <dt>"To go"</dt><dd id="to-go">{meters(@cm_left)}</dd>
    </div>
    if play.best_on(play.sheet) is some(best) {
      <div>
        <dt>"Best"</dt>
        <dd id="best">
          {best.notes.with_noun("note", "notes")}<br/>"{seconds(best.ms_to_spare)} to spare"
        </dd>
      </div>
    }
  </dl>
}
