import ./samples { nodes_due }

type Soon = Int where 0 <= it <= 12
type Few = Int where 1 <= it <= 4

test "the first crowded period is the one that trying each period finds" (
  drawn: List<(u8, Soon, Few)>,
  most: Few,
) {
  rests = drawn.map(((node, from, length)) => (Int(node) % 6, Int(from), from + 2 * length - 1))
  crowded = List.filled_by(20, period => nodes_due(rests, period).size > most).find(true)
  expect first_crowded_period(rests.map(((node, from, until)) => Rest { node, from, until }), most)
    == crowded
}
