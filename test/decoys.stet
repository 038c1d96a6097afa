// Misleads the samples of a sort's first few rounds. Most keys start with a long filler, but each
// record that a round samples is a decoy, whose key leaves the filler early. So that round skips
// too little, and only splits off its sample.
import ./fetch_log { logged_sort }
import ./scatter { hash }

// A round can't get past this much filler with one word.
const step = 10

// `sampled_in` has the round that samples each record, or `rounds` if it isn't a decoy.
pub type Decoys { rounds: u8, pub readonly sampled_in: List<u8> }

pub fn Decoys.new(count: Int, rounds: u8) -> Decoys {
  var decoys = Decoys { rounds, sampled_in: List.filled(count, rounds) }
  for round in 0..rounds {
    (_, log) = logged_sort(count, (record, edit key) => {
      decoys.add_key(record, edit key, (edit tail) => tail.put_be64(hash(record)))
    })

    sample = log.sample(round) else break
    for record in sample { decoys.sampled_in[record] = round }
  }

  decoys
}

// Adds a decoy's whole key, or else the filler and then a tail of the caller's choice.
pub fn Decoys.add_key(self, record: Int, edit key: List<u8>, add_tail: fn(edit List<u8>)) {
  key.grow_by(step * Int(@sampled_in[record]), '-')
  if @sampled_in[record] == @rounds { return add_tail(edit key) }

  key.push('!')
  key.put_be64(hash(record))
}
