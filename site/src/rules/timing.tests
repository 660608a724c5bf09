fn line_at(at: Int, spans: [(Int, Int)]) -> Text {
  line(2, at, spans.map(((from, until)) => Span { from, until }))
}

test "a gap rounds up, and is measured to a moment that's silent" {
  expect line_at(2899, [(3000, 3800)]) == "Step 2 was 0.2 s early. Silent from 3.0 s to 3.7 s."
  expect line_at(2999, [(3000, 3800)]) == "Step 2 was 0.1 s early. Silent from 3.0 s to 3.7 s."
  expect line_at(each(3000, 3799), [(3000, 3800)]) == "Step 2 was silent."
  expect line_at(3800, [(3000, 3800)]) == "Step 2 was 0.1 s late. Silent from 3.0 s to 3.7 s."
  expect line_at(3900, [(3000, 3800)]) == "Step 2 was 0.2 s late. Silent from 3.0 s to 3.7 s."
}

test "both ends of a chance round inward" {
  expect line_at(0, [(3001, 3801)]).ends_with("Silent from 3.1 s to 3.8 s.")
}

test "a chance is fair from 0.3 s, but a step in a shorter one is silent all the same" {
  expect line_at(1000, [(2000, 2300)]) == "Step 2 was 1.0 s early. Silent from 2.0 s to 2.2 s."
  expect line_at(1000, [(2000, 2299)]) == "Step 2 had no fair chance. Try another stride."
  expect line_at(1000, []) == "Step 2 had no fair chance. Try another stride."
  expect line_at(2000, [(2000, 2001), (3000, 4000)]) == "Step 2 was silent."
}

test "the nearer chance is given, and the earlier in a tie, whatever their order" {
  spans = each([(1000, 2001), (4000, 5000)], [(4000, 5000), (1000, 2001)])
  expect line_at(3000, spans) == "Step 2 was 1.0 s late. Silent from 1.0 s to 2.0 s."
  expect line_at(3001, spans) == "Step 2 was 1.0 s early. Silent from 4.0 s to 4.9 s."
}
