// Helps a test to look at the page. It flies a twin of the page's flight, to know what should be
// where, so its ways of steering act on both the page and the twin.
import shading { Vec2, direction, vec2 }
import test_tabs { BrowserTab, TestColor, css, open_blank_tab, wait }
import ../flight { Flight }
import ../presses { Spot }
import ../rules/booster { at_most }
import ../rules/lattice { extent }
import ../rules/mission { Briefing }
import ../rules/survey { MoorNumber, survey }
import ../stick { Pointer, Stick }
import ./hands { point_at_moor }

pub data Onlooker {
  tab: BrowserTab,
  number: MoorNumber,
  briefing: Briefing,
  twin: Flight,
  window_size: Vec2 = vec2(800, 500),
  stick: Stick = Stick(),
  has_taken_over: Bool = false,
  is_waiting: Bool = false,
}

pub fn Onlooker.new(moor: MoorNumber = 1, has_touch_screen: Bool = false) -> Onlooker {
  tab = open_blank_tab()
  tab.add_gpu()
  if has_touch_screen { tab.add_touch_screen() }
  tab.resize(800, 500)
  tab.set_frame_rate(10)
  tab.visit(if moor == 1 { "/" } else { "/?moor={moor}" })
  wait(150ms)
  tab.set_gpu_drawing(false)

  // The page's first frame is a short one.
  briefing = survey(moor).briefing
  var twin = Flight(briefing, 0)
  twin.advance(0.05)
  Onlooker { tab, number: moor, briefing, twin }
}

// These two are for tests that need no twin.
pub fn wide_window(moor: MoorNumber = 1) -> BrowserTab {
  tab = Onlooker(moor: moor).tab
  tab.resize(1280, 720)
  tab
}

pub fn phone(width: Int, height: Int) -> BrowserTab {
  tab = Onlooker(has_touch_screen: true).tab
  tab.resize(width, height)
  tab
}

pub fn Onlooker.skip_to_next_moor(edit self) {
  @tab.press("n")
  @number += 1
  @briefing = survey(@number).briefing
}

// Changes the window, and then starts the moor again by hand.
pub fn Onlooker.start_again_in(edit self, width: Int, height: Int) {
  @tab.resize(width, height)
  @window_size = vec2(F32(width), F32(height))
  @start_again()
}

// Sets up a person's own flight, which waits. The hills are drawn as it's set up.
pub fn Onlooker.start_again(edit self) {
  @tab.set_gpu_drawing(true)
  @tab.press("r")
  @tab.set_gpu_drawing(false)
  (@twin, @stick) = (Flight(@briefing, 0), Stick())
  (@has_taken_over, @is_waiting) = (true, true)
  @twin.aspect = @window_size.x / @window_size.y
  @twin.cut_to_whole_moor()
  @twin.pull_back = 1
  @wait(300ms)
}

pub fn Onlooker.wait(edit self, time: Duration) {
  wait(time)
  for _ in 0..time.ms() / 100 {
    if @is_waiting {
      @twin.wait(0.1)
      continue
    }

    controls = @stick.controls(@twin.mission.booster, @twin.view())
    @twin.advance(0.1, by_hand: if @has_taken_over { controls } else { none })
  }
}

// Lets time pass, and draws only the last frame.
pub fn Onlooker.watch(edit self, time: Duration) {
  @wait(time - 100ms)
  @tab.set_gpu_drawing(true)
  @wait(100ms)
  @tab.set_gpu_drawing(false)
}

pub fn Onlooker.color_at(self, place: Vec2) -> TestColor {
  (x, y) = @pixel_of(place)
  @tab.color_at(css("canvas"), x, y)
}

pub fn Onlooker.pixel_of(self, place: Vec2) -> (F64, F64) {
  pixel = (place - @twin.view().top_left) / @twin.view().size * @window_size
  (F64(pixel.x), F64(pixel.y))
}

// Presses the pointer on a place, and lets go of it.
pub fn Onlooker.click(edit self, place: Vec2) {
  pointer = @hold(place)
  @tab.pointer_up()
  _ = @stick.release(pointer)
}

pub fn Onlooker.hold(edit self, place: Vec2) -> Pointer {
  pointer = @move_to(place)
  @tab.pointer_down()
  @stick.press(pointer)
  if @is_waiting { @twin.pull_back = 0 }
  (@has_taken_over, @is_waiting) = (true, false)
  pointer
}

pub fn Onlooker.move_to(edit self, place: Vec2) -> Pointer {
  (x, y) = @pixel_of(place)
  point_at_moor(@tab, x, y)
  at = vec2(F32(x), F32(y))
  pointer = Pointer(1, at / @window_size, Spot { at, time: 0.0 }, @twin.view())
  @stick.drag(pointer)
  pointer
}

// Clicks once a second on a place, or toward it if it's out of the window.
pub fn Onlooker.head_for(edit self, place: Vec2, seconds: Int) {
  for _ in 0..seconds {
    view = @twin.view()
    middle = view.top_left + view.size / 2
    @click(middle + at_most((place - middle) / view.size, 0.4) * view.size)
    @wait(1s)
  }
}

// Steps in are negative. There are four to a close-up, and four the other way to the whole moor.
pub fn Onlooker.zoom(edit self, steps: Int, by_wheel: Bool = false) {
  if by_wheel {
    @tab.scroll_by(css("canvas"), 0.0, F64(steps) * 175)
  } else {
    for _ in 0..steps.abs() {
      @tab.press(if steps < 0 { "i" } else { "o" })
    }
  }

  @twin.pull_back = (@twin.pull_back + F32(steps) / 4).clamp(-1, 1)
}

pub fn Onlooker.see_the_whole_moor(edit self, by_button: Bool = false) {
  if by_button { @tab.click("See the whole moor") } else { @tab.press("m") }
  @twin.pull_back = 1
}

pub fn Onlooker.fly_low(edit self) {
  @tab.key_down("space")
  @stick.press_key("Space", :low)
}

pub fn Onlooker.climb(edit self) {
  @tab.key_up("space")
  _ = @stick.release_key("Space")
}

pub fn Onlooker.land(edit self) {
  @tab.click("Land")
  @stick.set_landing(true)
}

pub fn Onlooker.shut_gate(edit self, by_button: Bool = false) {
  if by_button { @tab.click("Shut gate") } else { @tab.press("g") }
  @twin.shut_gate()
  @has_taken_over = true
}

// From the start of the first moor, it makes a low pass from the farmer's gate to 100 m along its
// arrow, climbs, and hovers for 12 s.
pub fn Onlooker.drive_through_the_gate(edit self) {
  gateway = @twin.mission.moor.farmers_gateway()
  @head_for(gateway.middle, 5)
  @fly_low()
  @wait(2s)
  @head_for(gateway.middle + gateway.arrow * 100, 10)
  @climb()
  @wait(12s)
}

// The seconds that it takes to get to the ring, to the gate, beyond that, and back.
table legs_on(number: MoorNumber) -> [Int; 4] {
  1    => [3, 12, 0, 7]
  2    => [1, 5, 7, 7]
  else => [3, 7, 4, 6]
}

// Flies one of the first three moors from the start, until just after touchdown. It leads the sheep
// through the farmer's gate, except from the first moor's fold, where it leads them straight out.
pub fn Onlooker.fly_and_land(edit self) {
  @start_again()
  @clear_a_ring_and_land(legs_on(@number))
}

// The ring is the one that's nearest to the middle of the moor.
pub fn Onlooker.clear_a_ring_and_land(edit self, legs: [Int; 4]) {
  moor = copy @twin.mission.moor
  (flat, gateway) = (moor.flat_nearest(extent / 2), moor.farmers_gateway())
  out = flat.way_out(gateway.middle)
  @head_for(flat.center - out * 8, legs[0])
  @fly_low()
  @wait(1s)
  @head_for(if flat.is_fold { flat.center + flat.facing * 120 } else { gateway.middle }, legs[1])
  @head_for(gateway.middle + gateway.arrow * 70, legs[2])
  @climb()
  @head_for(flat.center - out * 4, legs[3])
  @land()
  while @twin.mission.phase is :flying { @wait(100ms) }
}

// The average red of a few pixels, which tells sunlight from shade whatever they happen to fall on.
pub fn Onlooker.redness_around(self, place: Vec2) -> Int {
  List.filled_by(12, k => @color_at(place + direction(F32(k) * 2.4) * (F32(k) / 10)).r).sum() / 12
}

// How much redder than blue the moor is, on average, along a line from north to south.
pub fn Onlooker.warmth_along(self, east: F32) -> Int {
  List.filled_by(20, k => @color_at(vec2(east, 60 + F32(k) * 7))).sum(it => it.r - it.b) / 20
}
