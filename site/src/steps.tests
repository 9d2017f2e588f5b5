// What the page tests do to the page, and read back from it.
//
// The first wall's patches lie like this:  0 2 4
//                                          1 3 5
// Patch 3 is a neighbor of all the others.
import test_tabs { BrowserTab, css, open_blank_tab, open_tab, wait }
import ./rules/aim { Aim }
import ./rules/color { Color }
import ./rules/point { Point }
import ./rules/polygon { Polygon }

// The first wall's `figures` as it starts, and after a lob that colors one patch.
pub const bare_first_wall = "10 balloons left, 0 of 6 painted, 0 clashes"
pub const after_one_lob = "9 balloons left, 1 of 6 painted, 0 clashes"

// Buttons are larger on a touch screen.
pub fn open_touch_screen(address: Str) -> BrowserTab {
  tab = open_blank_tab()
  tab.add_touch_screen()
  tab.visit(address)
  tab
}

pub fn open_phone(width: Int = 360, height: Int = 640) -> BrowserTab {
  tab = open_touch_screen("/")
  tab.resize(width, height)
  tab.set_frame_rate(10)
  tab
}

pub fn open_with_scores(saved: Str) -> BrowserTab {
  tab = open_blank_tab()
  tab.store(:local, "scores", saved)
  tab.visit("/")
  tab
}

pub fn open_half_painted() -> BrowserTab {
  tab = open_tab("/")
  lob(tab, "Red", 150, 120)
  tab
}

pub fn drawn_polygon(tab: BrowserTab, selector: Str) -> Polygon {
  path = tab.attribute(css(selector), "d") else panic("that isn't a path")
  pairs = path.replace("M", " ").replace("Z", "")
  Polygon { corners: pairs.words().list().map(pair => read_point(pair) else panic("not a point")) }
}

// Its center and its radius.
pub fn drawn_circle(tab: BrowserTab, selector: Str) -> (Point, F64) {
  circle = css(selector)
  [x, y, radius] = ["cx", "cy", "r"].filter_map(name => tab.attribute(circle, name)?.to_float())
    else panic("that isn't a circle")
  (Point(x, y), radius)
}

// Where a group has been moved to.
pub fn drawn_place(tab: BrowserTab, selector: Str) -> Point {
  transform = tab.attribute(css(selector), "transform") else panic("that hasn't been moved")
  read_point(transform.replace("translate(", "").replace(")", "")) else panic("not a point")
}

fn read_point(pair: Str) -> Point? {
  (x, y) = pair.cut(',')
  Point(try x.to_float(), try y?.to_float())
}

pub fn point_at(tab: BrowserTab, x: F64, y: F64) { tab.point_at(css("#scene"), x, y) }

pub fn press_at(tab: BrowserTab, target: Str, x: F64, y: F64, is_touch: Bool) {
  if is_touch {
    tab.finger_down(target, x, y)
    tab.finger_up()
  } else {
    tab.point_at(target, x, y)
    tab.pointer_down()
    tab.pointer_up()
  }
}

pub fn click_at(tab: BrowserTab, x: F64, y: F64) { press_at(tab, css("#scene"), x, y, false) }

pub fn tap_at(tab: BrowserTab, x: F64, y: F64) { press_at(tab, css("#scene"), x, y, true) }

pub fn drag_finger(tab: BrowserTab, from: Point, to: Point) {
  tab.finger_down(css("#scene"), from.x, from.y)
  tab.finger_move(css("#scene"), to.x, to.y)
  tab.finger_up()
}

// This leaves the mouse's button down.
pub fn begin_drag(tab: BrowserTab, from: Point, to: Point) {
  point_at(tab, from.x, from.y)
  tab.pointer_down()
  point_at(tab, to.x, to.y)
}

// This streak would run from patch 0 right across patch 2, and into patch 4.
pub fn begin_streak(tab: BrowserTab) { begin_drag(tab, Point(300, 40), Point(580, 40)) }

// This waits for any balloon to land.
pub fn let_go(tab: BrowserTab) {
  tab.pointer_up()
  wait(1s)
}

// This leaves the balloon in the air.
pub fn launch(tab: BrowserTab, x: F64, y: F64) {
  click_at(tab, x, y)
  expect tab.count(css("#flying")) == 1
}

fn pick_bucket(tab: BrowserTab, bucket: Str) {
  tab.set_frame_rate(10)  // Fewer frames make a long game quicker to test.
  tab.click(bucket)
}

pub fn throw(tab: BrowserTab, color: Color, aim: Aim) {
  pick_bucket(tab, color.label)
  begin_drag(tab, aim.target, aim.target + aim.sweep)
  let_go(tab)
}

pub fn lob(tab: BrowserTab, bucket: Str, x: F64, y: F64) {
  pick_bucket(tab, bucket)
  click_at(tab, x, y)
  wait(1s)
}

// The color that each patch is filled with, as in "red none blue".
pub fn patch_colors(tab: BrowserTab) -> Text {
  names = List.filled_by(tab.count(css(".patch")), i => {
    classes = tab.attribute(css("#patch-{i}"), "class") else panic("a patch has no class")
    classes.words().list().filter_map(word => word.strip_prefix("paint-")).join("+")
  })

  names.join(" ")
}

pub fn wall_name(tab: BrowserTab) -> Text { tab.texts(css("#wall-name")).join("") }

pub fn figures(tab: BrowserTab) -> Text {
  tab.texts(css("#balloons-left, #painted, #clashes")).join(", ")
}

pub fn forecast_line(tab: BrowserTab) -> Text { tab.texts(css("#forecast")).join("") }

pub fn has_no_aim(tab: BrowserTab) -> Bool {
  tab.count(css("#throw-buttons, .sight, .marks, #forecast")) == 0
}

// The forecast's marks, as in "3 red, 5 red, clash-3-5, mend-0-1".
pub fn marks(tab: BrowserTab) -> Text {
  found = List.filled_by(tab.count(css(".mark")), i => {
    mark = ".marks > :nth-child({i + 1})"
    id = tab.attribute(css(mark), "id")?.strip_prefix("will-") else panic("a mark has no id")
    patch = id.strip_prefix("turn-") else return id
    colors = Color.all.filter(color => tab.count(css("{mark} .emblem.paint-{color.name}")) == 1)
    "{patch} {colors.map(color => color.name).join("+")}"
  })

  found.join(", ")
}

// What the tally says of the patch at this place, as in "Red 12% leads; Blue 3%".
pub fn tally_at(tab: BrowserTab, x: F64, y: F64) -> Text {
  point_at(tab, x, y)
  shares = tab.texts(css("#coverage span"))
  entries = List.filled_by(shares.size, i => {
    color = tab.name_of(css("#coverage span:nth-of-type({i + 1}) svg"))
    "{color} {shares[i]}"
  })

  entries.join("; ")
}

fn lob_all_but_the_last(tab: BrowserTab) {
  lob(tab, "Red", 150, 120)
  lob(tab, "Blue", 150, 420)
  lob(tab, "Blue", 450, 80)
  lob(tab, "Yellow", 450, 350)
  lob(tab, "Red", 740, 80)
}

// Throws five lobs at the first wall, and aims a sixth that will finish it.
pub fn line_up_a_win(tab: BrowserTab) {
  lob_all_but_the_last(tab)
  tab.click("Green")
  point_at(tab, 730, 400)
}

pub fn paint_first_wall(tab: BrowserTab) {
  lob_all_but_the_last(tab)
  lob(tab, "Green", 730, 400)
}
