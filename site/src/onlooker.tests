// Helps a test to look at the page. It flies a twin of the page's flight, to know what should be
// where.
import shading { Vec2, direction, vec2 }
import test_tabs { BrowserTab, TestColor, css, open_blank_tab, wait }
import ./flight { Flight }
import ./rules/booster { Controls }
import ./rules/mission { Briefing }

const window_size: Vec2 = vec2(800, 500)

// `by_hand` is what the page should make of the steps that a test has taken.
pub data Onlooker { tab: BrowserTab, twin: Flight, by_hand: Controls? = none }

pub fn Onlooker.new() -> Onlooker {
  tab = open_blank_tab()
  tab.add_gpu()
  tab.resize(800, 500)
  tab.set_frame_rate(10)
  tab.visit("/")
  wait(150ms)
  tab.set_gpu_drawing(false)

  // The page's first frame is a short one.
  var twin = Flight(Briefing { seed: 13, seconds_of_fuel: 75 })
  twin.advance(0.05)
  Onlooker { tab, twin }
}

// Lets time pass, and draws only the last frame.
pub fn Onlooker.watch(edit self, time: Duration) {
  wait(time - 100ms)
  @tab.set_gpu_drawing(true)
  wait(100ms)
  @tab.set_gpu_drawing(false)
  for _ in 0..time.ms() / 100 { @twin.advance(0.1, by_hand: @by_hand) }
}

pub fn Onlooker.color_at(self, place: Vec2) -> TestColor {
  (x, y) = @pixel_of(place)
  @tab.color_at(css("canvas"), x, y)
}

fn Onlooker.pixel_of(self, place: Vec2) -> (F64, F64) {
  pixel = (place - @twin.view().top_left) / @twin.view().size * window_size
  (F64(pixel.x), F64(pixel.y))
}

// Presses the pointer on a place, and lets go of it.
pub fn Onlooker.click(edit self, place: Vec2) {
  (x, y) = @pixel_of(place)
  @tab.point_at(css("canvas"), x, y)
  @tab.pointer_down()
  @tab.pointer_up()
  @by_hand = Controls { target: place, mode: :cruise }
}

// The average red of a few pixels, which tells sunlight from shade whatever they happen to fall on.
pub fn Onlooker.redness_around(self, place: Vec2) -> Int {
  List.filled_by(12, k => @color_at(place + direction(F32(k) * 2.4) * (F32(k) / 10)).r).sum() / 12
}
