// The filings that the senders submit in a simulation.
import random
import ./cluster { Count, Tick }
import ./filings { Filing, FilingId }

pub type FilingCount = Int where 0 <= it <= 1_000_000
pub type Gap = Int where 0 <= it <= 1_000_000

pub data Workload { senders: Count = 3, filings: FilingCount = 24, gap: Gap = 3 }

pub data Submission { filing: Filing, sent: Tick }

const qualities: List<Text> = [
  "Self-winding", "Folding", "Silent", "Steam-driven", "Reversible", "Pocket", "Magnetic", "Heated",
]

const devices: List<Text> = [
  "kettle", "umbrella", "mousetrap", "bicycle", "loom", "telescope", "doorbell", "plough", "piano",
]

// One filing is sent every `gap` ticks, by a random sender. Each sender numbers its own from 1.
pub fn Workload.submissions(self, seed: Int) -> List<Submission> {
  var rng = random.stream(seed, 1), last_numbers = List.filled(@senders, 0)
  List.filled_by(@filings, at => {
    sender = rng.below(@senders)
    last_numbers[sender] += 1
    title = "{qualities[rng.below(qualities.size)]} {devices[rng.below(devices.size)]}"
    id = FilingId { sender, number: last_numbers[sender] }
    Submission { filing: filings.sign(id, title), sent: at * @gap }
  })
}
