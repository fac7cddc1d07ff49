import ./samples { DrawnRest, RestLimits, nodes_due }

type Few = Int where 1 <= it <= 4

test "the first crowded period is the one that trying each period finds" (
  drawn: List<DrawnRest>,
  most: Few,
) {
  rests = drawn.map(rest => rest.fitted(RestLimits { nodes: 6, latest_start: 12, longest: 7 }))
  crowded = List.filled_by(20, period => nodes_due(rests, period).size > most).find(true)
  expect first_crowded_period(rests, most) == crowded
}
