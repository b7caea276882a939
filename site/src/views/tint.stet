// Each scale has a color, from gold for the bright ones, through rose, to blue for the darkest.
import ../music/ring { Ring }

// How many fifths each place is above home, or below it. Sharper notes sound brighter.
const fifths = [0, -5, 2, -3, 4, -1, 6, 1, -4, 3, -2, 5]

pub fn hue_of(ring: Ring) -> Int {
  // Beside a minor third, the tritone is heard as a lowered fifth.
  total = ring.places().sum(place => if place == 6 and ring.has(3) { -6 } else { fifths[place] })
  5 + 38 * total / ring.size()
}
