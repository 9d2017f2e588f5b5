// Small walls whose answers can be worked out by hand.
import ./polygon { Polygon }

// Four squares that meet at a point:  0 1
//                                     2 3
pub fn window_panes() -> List<Polygon> {
  [
    Polygon.rectangle(0, 0, 240, 240),
    Polygon.rectangle(240, 0, 480, 240),
    Polygon.rectangle(0, 240, 240, 480),
    Polygon.rectangle(240, 240, 480, 480),
  ]
}
