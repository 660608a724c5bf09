// Explains each mark on the drawing.
import ./rules/walk { notes_allowed }

pub view Legend() {
  <ul class="legend">
    <Entry words="Aim with the pointer or the arrow keys, or drag a finger anywhere. Hold the button, Space or your finger while the leg stretches, and release to step. Escape or a right click puts the foot back.">
      <g class="yellow">
        <ellipse cx="27" cy="20" rx="13" ry="7"/><path d="M10 14a6 6 0 0 0 0 12z"/>
      </g>
    </Entry>
    <Entry words="Your squeak. A longer stride sends it farther. Once it has faded to dots, only an aunt can hear it. Dots are only drawn where there's an aunt.">
      <circle cx="22" cy="20" r="10"/>
      <circle cx="22" cy="20" r="18" stroke-dasharray="2 4"/>
    </Entry>
    <Entry words="A covering sound. It hides a squeak from any ear that it's on, as long as it's the louder of the two there. It dims as it fades.">
      <circle cx="22" cy="20" r="13" stroke-width="11" opacity="0.4"/>
    </Entry>
    <Entry words="Two seconds' warning of a covering sound. A line joins each dial to its caption. The scale below the plan marks all those to come.">
      <path class="orange" d="M22 6a14 14 0 1 1-14 14" stroke-width="4"/>
    </Entry>
    <Entry words="Someone that this step would reach. The halo is green while something loud enough is on them, so that's when your squeak has to arrive. A second halo is for your echo.">
      <circle cx="22" cy="20" r="6"/>
      <circle class="yellow" cx="22" cy="20" r="15"/>
    </Entry>
    <Entry words="Lead lines do the timing for you. Let go when every one is solid green.">
      <path class="green" d="M4 20L40 8" stroke-width="3"/>
      <path class="red" d="M4 20L40 32" stroke-dasharray="5 4"/>
    </Entry>
    <Entry words="With Lead lines on, the chart has the next 6 s for the whole stride that you're aiming. Each green block is a chance, when it could land and nobody would notice. Let go while one is at the mark for now.">
      <path d="M4 30h38" stroke-width="1"/>
      <path class="green" d="M16 24h14" stroke-width="12"/>
      <path class="yellow" d="M4 8v23"/>
    </Entry>
    <Entry words="Closer, under the plan, draws it twice as large and follows your shoe. A finger then drags the footprint half as far. You can switch it at any time, and it changes nothing that anyone hears.">
      <circle cx="19" cy="17" r="12"/>
      <path d="M28 26l10 10M13 17h12M19 11v12"/>
    </Entry>
    <Entry words="With Closer on, a warning from out of view has a dial at the edge. Its arrow points to where the sound will start.">
      <path class="orange" d="M18 8a12 12 0 1 1-12 12" stroke-width="4"/>
      <path class="orange" d="M35 14l6 6-6 6z"/>
    </Entry>
    <Entry words="Go over it stops the service, once you've taken a step. Drag the slider, or use the arrow keys, to see any moment again. Previous step and Next step choose a step. The chart has its chances for 3 s either side, and a line says how early or late it was. Close or Escape leaves everything as it was.">
      <path d="M2 26h40" stroke-width="1"/>
      <path class="yellow" d="M26 12v20" stroke-width="9"/>
    </Entry>
    <Entry words="Walk on from here takes up the walk at the moment shown, and Retake this step at the landing before the chosen step. That walk is a tracing. It's judged like any other, but sets no record.">
      <path d="M2 28h18"/>
      <path d="M20 28h22" stroke-dasharray="2 4"/>
      <path class="yellow" d="M20 28L42 10"/>
    </Entry>
    <Entry words="Polished marble, which echoes each sound once. Nothing else echoes or blocks a sound.">
      <path d="M2 6h40" stroke-width="7"/>
      <path d="M8 34L22 10L36 34"/>
    </Entry>
  </ul>
  <p>"Reach your seat before the vows, with no more than {notes_allowed} notes against you."</p>
}

view Entry(words: Str, children: view()) {
  <li><svg viewBox="0 0 44 40" aria-hidden="true">children()</svg><span>{words}</span></li>
}
