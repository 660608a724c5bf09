// Times and distances as the page writes them. Tenths round up, so that nothing is missed by
// "0.0 s".

type Amount = Int where it >= 0

pub fn seconds(ms: Int) -> Text { "{tenths(ms.ceil_div(100))} s" }

pub fn exact_seconds(ms: Amount) -> Text { "{ms / 1000}.{(ms % 1000).zero_pad(3)} s" }

pub fn meters(cm: Int) -> Text { "{tenths(cm.ceil_div(10))} m" }

fn tenths(count: Amount) -> Text { "{count / 10}.{count % 10}" }

expect seconds(1) == "0.1 s" and seconds(1200) == "1.2 s"
expect exact_seconds(0) == "0.000 s" and exact_seconds(43_040) == "43.040 s"
expect meters(0) == "0.0 m" and meters(1135) == "11.4 m"

test "any time or distance can be written, and is rounded up to the next tenth" (amount: Amount) {
  for (text, tenth) in [(seconds(amount), 100), (meters(amount), 10)] {
    written = text.cut(' ').0.replace(".", "").to_int() else panic("that isn't a number")
    expect 0 <= i128(written) * tenth - amount < tenth
  }
}
