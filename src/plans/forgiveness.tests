import ../samples { rest }

test "a node that fails in period 0 is forgiven as period 22 ends, and its next ban is short" {
  last = Plan.first(Cluster {}).after([2]).after_quiet(21)
  expect last.period == 22 and last.standings[2].failures == 1
  expect last.after([2]).standings[2] == Standing { failures: 2, banned_until: 23 + 4 }
  expect last.after().standings[2].failures == 0
  expect last.after().after([2]).standings[2] == Standing { failures: 1, banned_until: 24 + 2 }
}

test "a node that leads in spite of a ban is forgiven too, and its ban runs on" {
  var plan = Plan.first(Cluster {})
  for _ in 0..30 { plan = plan.after([0, 1, 2, 3]) }
  node = plan.leaders.min_by(leader => plan.standings[leader].banned_until) else panic("some lead")
  before = plan.standings[node]
  expect before.banned_until > plan.period + 20
  expect plan.after_quiet(19).standings[node].failures == before.failures
  expect plan.after_quiet(20).standings[node]
    == Standing { ..before, failures: before.failures - 1 }
}

test "a leader that stalls once in 23 periods only ever sits out two, and can't do so more often" {
  (spacing, failures) = each((23, 1), (22, 2))
  var plan = Plan.first(Cluster {})
  for period in 0..=spacing {
    plan = plan.after(if period % spacing == 0 { [2] } else { [] })
  }

  expect plan.standings[2] == Standing { failures, banned_until: plan.period + 2 * failures }
}

test "on more than 20 nodes, forgiveness takes as many periods as there are nodes" {
  (nodes, forgiven_in) = each((19, 22), (20, 22), (21, 23), (23, 25), (100, 102))
  last = Plan.first(Cluster { nodes, turns: 1 }).after([2]).after_quiet(forgiven_in - 1)
  expect last.period == forgiven_in and last.standings[2].failures == 1
  expect last.after().standings[2].failures == 0
}

test "a rest starts the count toward forgiveness again" {
  last = first_with([rest(2, 20, 21)]).after([2]).after_quiet(39)
  expect last.period == 40 and last.standings[2].failures == 1
  expect last.after().standings[2].failures == 0
}

type Lull = Int where 0 <= it <= 45

test "a count is the failures so far, less one for each 20 periods of service in a row" (
  nodes: SmallCluster,
  story: [(Mishap, Lull); 12],
) {
  var plan = Plan.first(Cluster { nodes, turns: 1 })
  var counts = List.filled(nodes, 0), counting_from = List.filled(nodes, 0)
  for (mishap, lull) in story {
    for at in 0..=lull {
      (failed, next) = plan.suffer(if at == 0 { mishap } else { :nothing })
      for node in 0..nodes {
        if failed.has(node) { counts[node] += 1 }
        if failed.has(node) or not plan.leaders.has(node) { counting_from[node] = next.period }
        if next.period - counting_from[node] == 20 {
          counts[node] = max(counts[node] - 1, 0)
          counting_from[node] = next.period
        }

        expect next.standings[node].banned_until >= plan.standings[node].banned_until
      }

      expect next.standings.map(standing => Int(standing.failures)) == counts
      expect next.patience() == 60 * (1 + counts.sorted().reversed()[(nodes - 1) / 3])
      plan = next
    }
  }
}
