// What the page tests use to look at the plan and to point at it.
import test_tabs { BrowserTab, TestColor, css, open_tab, wait }
import ./drawing/viewport { Spot, Viewport }
import ./rules/geometry { Point }
import ./rules/sheets { Sheet }
import ./rules/solutions

pub table Screen    | width: Int | height: Int | pixel_ratio: F64 {
  laptop            | 1280       | 800         | 1.0
  phone             | 390        | 800         | 1.0
  small_phone       | 320        | 568         | 2.0
  phone_on_its_side | 740        | 340         | 3.0
}

pub const paused = "Paused. Press the plan to go on."

pub data Player { tab: BrowserTab, viewport: Viewport }

pub fn Player.new(sheet: Sheet, screen: Screen = :laptop) -> Player {
  tab = open_tab("/")
  tab.resize(screen.width, screen.height, pixel_ratio: screen.pixel_ratio)
  tab.set_frame_rate(20)
  tab.click("Sheet {sheet.number()}")
  looking_at(tab, sheet)
}

fn looking_at(tab: BrowserTab, sheet: Sheet) -> Player {
  stage = tab.bounding_box(css("#stage"))
  Player { tab, viewport: Viewport(sheet.nave(), stage.width, stage.height) }
}

// The same player, who now expects a closer view with `x` in its middle.
pub fn Player.centered_on(self, sheet: Sheet, x: Int) -> Player {
  Player { tab: @tab, viewport: looking_at(@tab, sheet).viewport.closer(Point(x, 0)) }
}

pub fn Player.color_at(self, canvas: Str, place: Point) -> TestColor {
  pixel = @viewport.to_screen(Spot.of(place))
  @tab.color_at(css(canvas), pixel.x, pixel.y)
}

pub fn Player.sees_ring_at(self, x: Int, y: Int) -> Bool { @color_at("#rings", Point(x, y)).a > 0 }

// A halo or a lead line is green where a squeak would be covered.
pub fn Player.sees_green_at(self, x: Int, y: Int) -> Bool {
  @color_at("#figures", Point(x, y)) is TestColor { r: 120..=150, g: 230..=255, .. }
}

pub fn slip_into(sheet: Sheet, screen: Screen = :laptop) -> Player {
  tab = Player(sheet, screen: screen).tab
  tab.click("Slip in")
  looking_at(tab, sheet)
}

pub fn Player.point_at(self, place: Point) {
  pixel = @viewport.to_screen(Spot.of(place))
  @tab.point_at(css("#stage"), pixel.x, pixel.y)
}

// Holds a stride straight down the aisle, and lets it go.
pub fn Player.stride(self, hold: Duration) {
  @point_at(Point(1700, 0))
  @tab.pointer_down()
  wait(hold)
  @tab.pointer_up()
}

pub fn Player.step_by_keys(self, hold: Duration = 700ms) {
  @tab.key_down("space")
  wait(hold)
  @tab.key_up("space")
}

pub fn Player.reading(self, selector: Str) -> Text { @tab.texts(css(selector)).join(" | ") }

// Takes a full stride at each of these times, from the start of the service, and waits `until`.
pub fn Player.full_strides(self, landings: [Int], until: Int) {
  @tab.set_frame_rate(10)
  var now = 0
  for at in landings {
    @stride(Duration.from_ms(at - now))
    now = at
  }

  wait(Duration.from_ms(until - now))
}

// When each chance on the chart begins and ends, in words, and none if there's no chart.
pub fn Player.chances(self) -> Text? {
  if @tab.count(css(".chart")) == 0 { none } else { @tab.attribute(css(".chart"), "aria-label") }
}

// Where these are drawn on the chart, in tenths of a second from its left end.
pub fn Player.on_the_chart(self, selector: Str) -> List<(Int, Int)> {
  chart = @tab.bounding_box(css(".chart"))
  @tab.bounding_boxes(css(selector)).map(box => {
    [from, until] = [box.x, box.x + box.width].map(
      x => ((x - chart.x) / chart.width * 60.0).round().to_int_clamped()
    ) else panic("two ends")
    (from, until)
  })
}

// Plays the draftsman's route by hand, at ten frames a second. `dawdle` delays the last step.
// After step `looks_back_after`, the walk is gone over back to 0 s, and then closed.
pub fn Player.walk_the_route(
  self,
  sheet: Sheet,
  dawdle: Duration = 0s,
  looks_back_after: Int? = none,
) {
  @tab.set_frame_rate(10)
  route = solutions.route_for(sheet)
  var now = 0
  for i, move in route {
    @point_at(move.to)
    @tab.pointer_down()
    wait(Duration.from_ms(move.at - now))
    if i == route.size - 1 { wait(dawdle) }
    @tab.pointer_up()
    now = move.at
    if looks_back_after == i + 1 { @look_back() }
  }

  wait(4s)
}

fn Player.look_back(self) {
  @tab.click("Go over it")
  @tab.drag("Moment", css(".chart"))
  expect @reading(".moment") == "0.000 s"
  @tab.click("Close")
  @tab.click(css("#figures"))
}

// Lets a service run from its start, and stops to look at each of these times. That's far quicker
// than stopping at every frame.
pub fn at_each(moments: [Int], look: fn(Int)) {
  var now = 0
  for moment in moments.sorted() {
    if moment == now { continue }
    wait(Duration.from_ms(moment - now))
    now = moment
    look(now)
  }
}
