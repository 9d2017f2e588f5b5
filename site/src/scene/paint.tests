import test_tabs { css, open_tab }
import ../rules/aim { Aim }
import ../rules/color { Color }
import ../rules/level { tour }
import ../rules/point { Point }
import ../steps { drawn_circle, drawn_polygon, lob }

with test_tabs

test "the paint that's drawn has the body and the droplets that are counted, oldest first" {
  tab = open_tab("/")
  var game = tour[0].new_game()
  for color in [Color.blue, Color.red] {
    lob(tab, color.label, 150, 120)
    game.land(tour[0].next_splash(game, color, Aim(Point(150, 120))))
  }

  for i, splash in game.splashes {
    layer = ".dry .splash:nth-child({i + 1}).paint-{splash.color.name}"
    body = drawn_polygon(tab, "{layer} .body")
    expect body.corners.size == splash.body.corners.size
    for j, corner in splash.body.corners { expect body.corners[j].distance_to(corner) < 0.2 }
    expect tab.count(css("{layer} circle")) == splash.droplets.size
    for j, droplet in splash.droplets {
      (center, radius) = drawn_circle(tab, "{layer} circle:nth-of-type({j + 1})")
      expect center.distance_to(droplet.center) < 0.2 and radius == droplet.radius
    }
  }
}
