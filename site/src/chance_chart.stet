// The chart of a stride's chances. A chance is a block on a bare line, so its color is a spare.
import ./rules/chart { Chart, length_ms }
import ./rules/units { exact_seconds }

pub view ChanceChart(shown: Chart, mark_name: Str) {
  <div class="chart" role="img" aria-label={in_words(shown)}>
    for i, chance in shown.chances key i {
      <i
        class="chance"
        style.left="{percent(chance.from - shown.from)}%"
        style.width="{percent(chance.until - chance.from)}%"
      ></i>
    }
    if shown.from < shown.mark {
      <span class="first">"−{(shown.mark - shown.from) / 1000} s"</span>
    }
    <span class="mark" style.left="{percent(shown.mark - shown.from)}%">{mark_name}</span>
    <span class="last">"+{(shown.from + length_ms - shown.mark) / 1000} s"</span>
  </div>
}

fn percent(ms: Int) -> F64 { F64(ms) * 100.0 / F64(length_ms) }

fn in_words(shown: Chart) -> Text {
  if shown.chances.is_empty() { return "No chances" }
  spans = shown.chances.map(it => "from {exact_seconds(it.from)} until {exact_seconds(it.until)}")
  "Chances: {spans.join(", ")}"
}
