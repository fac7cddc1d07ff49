import ./samples { filing }

fn Network.ping(edit self, now: Tick, from: NodeId, to: NodeId) {
  @send(now, from, to, Frozen.of(:decisions([])))
}

// The tick of each delivery.
fn Network.drain(edit self) -> List<Int> {
  var times = List<Int>()
  for now in 0..10_000 {
    for _ in @take_arrivals(now) { times.push(now) }
  }

  times
}

test "delays cover the whole range, and about the stated share is lost" {
  var network = Network(Conditions { max_delay: 3, loss: 30 }, random.new(1))
  for _ in 0..1000 { network.ping(10, 0, 1) }
  times = network.drain()
  expect Set.of(times) == Set.of([11, 12, 13])
  expect network.sent == 1000 and 250 < network.lost < 350 and times.size == 1000 - network.lost
}

test "a node that's cut off only hears itself" {
  outages: List<Outage> = [Outage { node: 1, from: 10, until: 20 }]
  var network = Network(Conditions { max_delay: 1, outages }, random.new(1))
  network.ping(9, 0, 1)
  network.ping(10, 1, 0)
  network.ping(12, 1, 1)
  network.ping(14, 0, 2)
  network.ping(19, 0, 1)
  expect network.drain() == [13, 15, 20]
}

test "every filing arrives, after any losses and outages" {
  outages: List<Outage> = [
    Outage { node: 1, from: 15, until: 30 },
    Outage { node: 1, from: 0, until: 20 },
  ]
  var network = Network(Conditions { loss: 90, outages }, random.new(1))
  for number in 0..100 { network.submit(0, 1, filing(number)) }
  times = network.drain()
  expect times.size == 100 and times.min() == 30
}

test "every answer arrives, after any losses and outages, and it isn't counted as a message" {
  outages: List<Outage> = [Outage { node: 1, from: 0, until: 30 }]
  var network = Network(Conditions { loss: 90, outages }, random.new(1)), times = List<Int>()
  for number in 0..100 {
    network.reply(0, 1, Answer { id: filing(1).id, number, title: "kettle" })
  }

  for now in 0..10_000 {
    for _ in network.take_replies(now) { times.push(now) }
  }

  expect times.size == 100 and times[0] == 30 and times[99] > 100
  expect network.sent == 0 and network.lost == 0
}
