// What has to hold after every plot. These checks go by the clock, and not by what the nodes say,
// to tell who kept the others waiting.
import ../cluster { NodeId }
import ../plans { Plan }
import ./harness { Diary, Plot }

// In this period, the leader kept more than f honest nodes waiting.
data Holdup { leader: NodeId, period: Int, waiting: List<NodeId> }

pub fn expect_only_stallers_sit_out(plot: Plot) {
  diaries = plot.run()
  plans = diaries[0].plans[..=plot.periods]
  expect_same_plans(diaries, plans)
  expect_honest_nodes_never_fail(plot, plans)
  expect_unlucky_nodes_stop_failing(plot, plans)
  for holdup in holdups(plot, diaries) {
    expect_leaders_act_at_once(holdup, plans)
    expect_any_complainers_are_heard(holdup, plans, first_to_hear_of(plot, diaries, holdup.period))
  }
}

fn expect_same_plans(diaries: [Diary], plans: [Plan]) {
  for diary in diaries { expect diary.plans[..plans.size] == plans }
}

// A plotter's longer ban could hide an honest leader's, so this looks at the failures too.
fn expect_honest_nodes_never_fail(plot: Plot, plans: [Plan]) {
  for node in 0..plot.cluster.nodes {
    if plot.includes(node) or plot.unlucky.has(node) { continue }
    expect plans.all(plan => plan.leaders.has(node) or plan.resting.has(node))
    expect plans.all(plan => plan.standings[node].failures == 0)
  }
}

fn expect_unlucky_nodes_stop_failing(plot: Plot, plans: [Plan]) {
  for node in plot.unlucky {
    for period in plot.begins_in..plot.periods { expect not fails_in(plans, period, node) }
  }
}

// The next period's leaders can complain in their own batches.
fn expect_leaders_act_at_once(holdup: Holdup, plans: [Plan]) {
  next = plans[holdup.period + 1]
  if holdup.waiting.count(node => next.leaders.has(node)) > next.cluster.max_faulty() {
    expect is_off_duty(plans[holdup.period + 2], holdup.leader)
  }
}

// Other nodes' complaints have to reach the leaders first, which may take until period `heard_in`.
fn expect_any_complainers_are_heard(holdup: Holdup, plans: [Plan], heard_in: Int?) {
  last = heard_in else return
  expect List.filled_by(last + 1 - holdup.period, at => holdup.period + at).any(period => {
    fails_in(plans, period, holdup.leader) and is_off_duty(plans[period + 1], holdup.leader)
  })
}

// This leaves out the last period, since the plot ends before anyone can complain of it.
fn holdups(plot: Plot, diaries: [Diary]) -> List<Holdup> {
  var found = List<Holdup>()
  for period in 0..plot.periods - 1 {
    for leader in 0..plot.cluster.nodes {
      waiting = diaries.filter_map(diary => {
        if diary.held_up_by(period) == leader { diary.node } else { none }
      })

      if waiting.size > plot.cluster.max_faulty() { found.push(Holdup { leader, period, waiting }) }
    }
  }

  found
}

fn fails_in(plans: [Plan], period: Int, node: NodeId) -> Bool {
  plans[period + 1].standings[node].failures > plans[period].standings[node].failures
}

// Whether the node doesn't lead, or only does because f others sit out.
fn is_off_duty(plan: Plan, node: NodeId) -> Bool {
  not plan.leaders.has(node)
    or plan.leaders.size + plan.resting.size + plan.cluster.max_faulty() == plan.cluster.nodes
}

// The first period to begin once every honest node has finished this one, and has had time to tell
// the others.
fn first_to_hear_of(plot: Plot, diaries: [Diary], period: Int) -> Int? {
  plans = diaries[0].plans[..plot.periods]
  ended = diaries.map(diary => diary.committed_at[plans[period].end() - 1]).max() else return none
  heard = ended + plot.cluster.resend_interval() + plot.max_delay
  plans[period + 1..].first_where(
    plan => diaries.all(diary => diary.committed_at[plan.start - 1] >= heard)
  )?.period
}
