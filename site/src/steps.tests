// What the page tests do to the page, and read back from it.
import test_tabs { BrowserTab, css }
import ./rules/point { Point }
import ./rules/polygon { Polygon }

pub fn drawn_polygon(tab: BrowserTab, selector: Str) -> Polygon {
  path = tab.attribute(css(selector), "d") else panic("that isn't a path")
  pairs = path.replace("M", " ").replace("Z", "")
  Polygon { corners: pairs.words().list().map(pair => read_point(pair) else panic("not a point")) }
}

fn read_point(pair: Str) -> Point? {
  (x, y) = pair.cut(',')
  Point(try x.to_float(), try y?.to_float())
}
