// A simulated network that delays, reorders and loses messages, in a way that a seed repeats.
import random
import ./cluster { Interval, NodeCount, NodeId, Tick }
import ./filings { Filing }
import ./messages { Message }
import ./register { Answer }

pub type LossPercent = Int where 0 <= it <= 99

// The node is cut off from everyone else, at the ticks in `from..until`.
pub data Outage { node: NodeId, from: Tick, until: Tick }

pub data Conditions { max_delay: Interval = 5, loss: LossPercent = 0, outages: List<Outage> = [] }

pub type Packet = message(from: NodeId, Frozen<Message>) | filing(Filing)

pub data Delivery { to: NodeId, packet: Packet }

// An answer on its way to a filing's sender.
pub data Reply { from: NodeId, answer: Answer }

pub type Network {
  conditions: Conditions,
  rng: random.Rng,
  in_flight: Map<Tick, List<Delivery>> = Map(),  // by time of arrival
  replies: Map<Tick, List<Reply>> = Map(),       // the same
  pub readonly sent: Size = 0,                   // messages from one node to another
  pub readonly lost: Size = 0,
}

pub fn Network.new(conditions: Conditions, rng: random.Rng) -> Network {
  Network { conditions, rng }
}

// A node's message to itself always arrives, at the next tick.
pub fn Network.send(edit self, now: Tick, from: NodeId, to: NodeId, message: Frozen<Message>) {
  var arrival = now + 1
  if from != to {
    @sent += 1
    arrival = now + @delay()
    if @is_lost() or @outage(from, now) is not none or @outage(to, arrival) is not none {
      @lost += 1
      return
    }
  }

  @schedule(arrival, Delivery { to, packet: :message(from, message) })
}

pub fn Network.submit(edit self, now: Tick, to: NodeId, filing: Filing) {
  arrival = @sure_arrival(now, to)
  @schedule(arrival, Delivery { to, packet: :filing(filing) })
}

pub fn Network.submit_to_all(edit self, now: Tick, nodes: NodeCount, filing: Filing) {
  for to in 0..nodes { @submit(now, to, filing) }
}

pub fn Network.reply(edit self, now: Tick, from: NodeId, take answer: Answer) {
  arrival = @sure_arrival(now, from)
  @replies.get_or_insert(arrival, []).push(Reply { from, answer })
}

// A sender and a node keep trying until they reach each other, so here a loss is only a delay.
fn Network.sure_arrival(edit self, now: Tick, node: NodeId) -> Tick {
  var arrival = now + @delay()
  while @is_lost() { arrival += 2 * @conditions.max_delay }
  while @outage(node, arrival) is some(outage) { arrival = outage.until }
  arrival
}

// Call this for every tick in turn.
pub fn Network.take_arrivals(edit self, now: Tick) -> List<Delivery> {
  @in_flight.swap_remove(now) else []
}

// Call this for every tick in turn too.
pub fn Network.take_replies(edit self, now: Tick) -> List<Reply> {
  @replies.swap_remove(now) else []
}

fn Network.schedule(edit self, arrival: Tick, take delivery: Delivery) {
  @in_flight.get_or_insert(arrival, []).push(delivery)
}

fn Network.delay(edit self) -> Size { 1 + @rng.below(@conditions.max_delay) }

fn Network.is_lost(edit self) -> Bool { @rng.below(100) < @conditions.loss }

fn Network.outage(self, node: NodeId, time: Tick) -> Outage? {
  @conditions.outages.first_where(
    outage => outage.node == node and outage.from <= time < outage.until
  )
}
