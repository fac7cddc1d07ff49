import ../samples { rest }

test "a leader that keeps failing sits out for two periods, then four, then six" {
  var plan = Plan.first(Cluster {}), led_in = List<Int>()
  for period in 0..16 {
    if plan.leaders.has(2) { led_in.push(period) }
    plan = plan.after([2])
  }

  expect led_in == [0, 3, 8, 15]
}

test "a leader that always stalls sits out as long for each stall as one that crashes" {
  var plan = Plan.first(Cluster {}), led_in = List<Int>()
  for period in 0..26 {
    if plan.leaders.has(2) { led_in.push(period) }
    plan = plan.after(stalled: 2, complainers: if led_in.has(period - 1) { [0, 1, 3] } else { [] })
  }

  // The gaps are of 2 + 4 periods, and then 6 + 8.
  expect led_in == [0, 1, 8, 9, 24, 25]
}

test "if every leader fails, only f sit out, and the longest ban comes first" {
  everyone = [0, 1, 2, 3]
  expect Plan.first(Cluster {}).after(everyone).leaders == [1, 2, 3]
  expect Plan.first(Cluster {}).after([2]).after().after().after(everyone).leaders == [0, 1, 3]
}

test "a ban runs on during a rest, and can outlast it" {
  expect first_with([rest(2, 1, 5)]).after([2]).periods_led(2) == [5, 6, 7, 8, 9]
  expect first_with([rest(2, 1, 2)]).after([2]).periods_led(2) == [3, 4, 5, 6, 7, 8, 9]
}

test "a stall just before a rest earns its whole ban, which follows any other" {
  resting = first_with([rest(2, 5, 6)]).after_quiet(5)
  expect resting.after(stalled: 2, complainers: [0, 1]).periods_led(2) == [8, 9]

  banned = first_with([rest(2, 5, 6)]).after_quiet(4).after(stalled: 2, complainers: [0, 1])
  expect banned.after(stalled: 2, complainers: [0, 1]).standings[2]
    == Standing { failures: 2, banned_until: 5 + 2 + 4, judged_until: 5 }
}

test "a leader that fails while another rests sits out, even if that one's ban is longer" {
  plan = first_with([rest(0, 1, 9)]).after([0, 2])
  expect plan.resting == [0] and plan.leaders == [1, 3]
}
