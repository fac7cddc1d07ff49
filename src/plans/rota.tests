import ../samples { DrawnRest, RestLimits, allowed_rests, nodes_due, rest }

test "a node rests from FROM up to UNTIL, however its rests overlap or are ordered" {
  expect first_with([rest(1, 2, 5)]).periods_led(1) == [0, 1, 5, 6, 7, 8, 9]
  expect first_with([rest(1, 7, 9), rest(1, 0, 3), rest(1, 1, 2), rest(1, 2, 4)]).periods_led(1)
    == [4, 5, 6, 9]
}

test "whoever rests or fails, the rota is kept to, and no bucket stays put or skips a leader" (
  nodes: SmallCluster,
  drawn: [DrawnRest; 8],
  story: [Mishap; 30],
) {
  rests = allowed_rests(drawn, RestLimits { nodes, latest_start: 12, shortest: 0, longest: 24 })
  f = (nodes - 1) / 3
  var plan = first_with(rests, nodes), waited = Map<(Int, Int), Int>()
  for mishap in story {
    expect plan.resting == nodes_due(rests, plan.period)

    var banned = 0
    for node, standing in plan.standings {
      if plan.resting.has(node) { expect not plan.leaders.has(node) }
      if not plan.resting.has(node) and standing.banned_until > plan.period { banned += 1 }

      // A node that goes on leading gets every bucket, at worst a period after its turn is due.
      for bucket, owner in plan.owners {
        waited.increment((node, bucket))
        if owner == node or not plan.leaders.has(node) { waited[(node, bucket)] = 0 }
        expect waited[(node, bucket)] <= nodes
      }
    }

    expect plan.leaders.size == nodes - plan.resting.size - min(banned, f)

    (failed, next) = plan.suffer(mishap)
    for bucket, owner in next.owners {
      expect next.leaders.has(owner) and owner != plan.owners[bucket]
    }

    for node in plan.resting {
      if not failed.has(node) {
        expect next.standings[node] == Standing { ..plan.standings[node], streak: 0 }
      }
    }

    plan = next
  }
}
