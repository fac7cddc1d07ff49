// Filings, and the buckets that they fall into.
import ./cluster { Cluster }

pub type Bucket = Size

// Two filings with the same sender and sequence number are the same filing, whatever they say.
pub data FilingId { sender: Size, number: Size }

pub FilingId is Shown {
  fn text(self) -> Text { "{@sender}/{@number}" }
}

// A sender's consecutive filings fall into consecutive buckets, and so go to different leaders.
// The title plays no part, so nobody can steer a filing by rewording it.
pub fn FilingId.bucket(self, cluster: Cluster) -> Bucket {
  claim result < cluster.bucket_count()

  (@sender + @number) % cluster.bucket_count()
}

// A filing with its sender's signature. The signature is modeled: a node can copy a Filing, but
// can't make one or change one.
pub type Filing { pub readonly id: FilingId, pub readonly title: Text }

pub fn sign(id: FilingId, take title: Text) -> Filing { Filing { id, title } }

expect FilingId { sender: 2, number: 3 }.bucket(Cluster {}) == 5
expect FilingId { sender: 2, number: 6 }.bucket(Cluster {}) == 0
