// What earlier races have measured, shared by all jobs.
//
// Mutation keeps making the same chains, above all the neighbors of a leader. A record is exactly
// what measuring again would give, so the search takes the same course whichever records it finds.
// The table has a fixed size, and keeps what took longest to measure or has been asked for again.
part proofs/records

import ./chain { Chain, Step }
import ./word { Width }

const shelf_count = 64
const buckets_per_shelf = 16
const ways = 8

// A record that's been recalled is kept this many times as long.
const recall_bonus = 4

// A record's effort doubles at most this often, since `recall_bonus` times it has to fit in a u16.
const max_doublings = 13

// What's known of the mean square of a chain's biases.
pub type Record =
  | exactly(F64)
  | at_least(F64)  // The race was cut short.
  | underway       // A race is measuring it now.

// A chain's steps, packed into bits, and the number of samples that it's measured on.
pub type Key { steps: [u64; 4], pub readonly stage: u8, hash: u64 }

// Returns the key of a race's first stage, or none if the chain is too long to have one.
pub fn Key.of(mixer: Chain) -> Key? {
  claim if result is some(key) { key.is_for(mixer) and key.stage == 0 }

  var packed = [u64(0); 4], used = 0
  for at, step in mixer.steps {
    invariant used == packed_size(mixer.steps[..at], mixer.width)
    invariant spells(packed, mixer.steps[..at], mixer.width)

    // No kind is 0, so a chain's bits can't be mistaken for the start of a longer one's.
    (kind, number, number_bits): (u64, u64, Int) = match step {
      :xor_right(n) => (1, u64(n), 6)
      :xor_left(n) => (2, u64(n), 6)
      :add_left(n) => (3, u64(n), 6)
      :subtract_left(n) => (4, u64(n), 6)
      :rotate_left(n) => (5, u64(n), 6)
      :multiply(factor) => (6, factor >> 1, mixer.width - 1)
    }

    if used + 3 + number_bits > 64 * packed.size { return none }
    put_bits(edit packed, used, kind)
    put_bits(edit packed, used + 3, number)
    proof spelling_grows(mixer.steps[..at + 1], mixer.width)
    used += 3 + number_bits
  }

  var hash: u64 = 0
  for word in packed { hash = stirred(hash ^ word) }
  Key { steps: packed, stage: 0, hash }
}

pub spec fn Key.is_for(self, mixer: Chain) -> Bool { spells(@steps, mixer.steps, mixer.width) }

// So one chain is never given another's record.
pub proof fn a_key_is_for_one_chain(key: Key, a: Chain, b: Chain) {
  require a.width == b.width, key.is_for(a), key.is_for(b)
  claim a == b

  spellings_differ(a.steps, b.steps, a.width)
}

pub fn Key.next_stage(self) -> Key {
  claim result.steps == @steps and result.stage == @stage + 1

  Key { steps: @steps, stage: @stage + 1, hash: stirred(@hash +% 1) }
}

fn put_bits(edit packed: [u64; 4], at: Int, bits: u64) {
  proved require at >= 0 and every k: Int {
    if k >= at { not bit_at(packed, k) }
  }

  claim every k: Int {
    bit_at(packed, k) == (bit_at(old packed, k) or has_bit(bits, k - at))
  }

  packed[at / 64] |= bits <<% (at % 64)
  if at % 64 + bits.bit_width() > 64 { packed[at / 64 + 1] = bits >> (64 - at % 64) }
}

fn stirred(x: u64) -> u64 {
  product = x *% 0x9e37_79b9_7f4a_7c15
  (product ^ (product >> 32)) *% 0xbf58_476d_1ce4_e5b9
}

pub fn recall(key: Key) -> Record? { Records.recall(key.shelf(), key) }

pub fn keep(key: Key, record: Record) { Records.keep(key.shelf(), key, record) }

// Each shelf has its own lock, so that cores seldom wait for each other.
pub port Records {
  recall(shelf: Int, key: Key) -> Record?
  keep(shelf: Int, key: Key, record: Record)
}

// A provider is only for one search, since keys don't say which samples were used. Claims in main
// and tries keep it so.
pub fn empty_shelves() -> List<Shelf> {
  List.filled_by(shelf_count, _ => Shelf { buckets: List.filled(buckets_per_shelf, Bucket {}) })
}

fn Key.shelf(self) -> Int { Int(@hash >> 48) % shelf_count }

fn Key.bucket(self) -> Int { Int(@hash >> 32) % buckets_per_shelf }

// Tells most keys in a bucket apart, without a look at their steps.
fn Key.mark(self) -> u8 { u8(@hash >> 56) }

// Measuring a stage takes twice as long as the one before.
fn Key.effort(self) -> u16 { u16(1) << min(Int(@stage), max_doublings) }

pub locked type Shelf { buckets: List<Bucket> }

pub Shelf is Records {
  fn recall(edit self, _shelf: Int, key: Key) -> Record? { @buckets[key.bucket()].recall(key) }

  fn keep(edit self, _shelf: Int, key: Key, record: Record) {
    @buckets[key.bucket()].keep(key, record)
  }
}

// A record's credit starts at its effort, and the one with the least makes room for a new one. The
// others then lose as much as it had, so that even a costly record leaves in the end.
type Bucket {
  marks: [u8; ways] = [0; ways],
  stages: [u8; ways] = [0; ways],
  credits: [u16; ways] = [0; ways],
  steps: [[u64; 4]; ways] = [[0; 4]; ways],
  records: [Record; ways] = [:at_least(0.0); ways],
}

spec fn Bucket.has_key(self, way: Int, key: Key) -> Bool {
  0 <= way < ways and @steps[way] == key.steps and @stages[way] == key.stage
}

spec fn Bucket.has(self, way: Int, key: Key, record: Record) -> Bool {
  @has_key(way, key) and identical(@records[way], record)
}

spec fn Bucket.has_same_entry(self, way: Int, other: Bucket) -> Bool {
  0 <= way < ways
    and @steps[way] == other.steps[way]
    and @stages[way] == other.stages[way]
    and identical(@records[way], other.records[way])
}

fn Bucket.find(self, key: Key) -> Int? {
  for way in 0..ways {
    if @marks[way] == key.mark() and @stages[way] == key.stage and @steps[way] == key.steps {
      return way
    }
  }

  none
}

fn Bucket.recall(edit self, key: Key) -> Record? {
  // A record is only recalled by the key that it's kept under.
  claim if result is some(record) {
    any way in 0..ways { @has(way, key, record) }
  }

  claim every way in 0..ways { @has_same_entry(way, old self) }

  way = try @find(key)
  @credits[way] = recall_bonus * key.effort()
  @records[way]
}

fn Bucket.keep(edit self, key: Key, record: Record) {
  // The record goes under its own key, and no other record gets a new one.
  claim any way in 0..ways { @has(way, key, record) }
  claim every way in 0..ways { @has(way, key, record) or @has_same_entry(way, old self) }

  way = @find(key) else @make_room(key)
  @records[way] = record
}

fn Bucket.make_room(edit self, key: Key) -> Int {
  var way = 0
  for other in 1..ways {
    if @credits[other] < @credits[way] { way = other }
  }

  spent = @credits[way]
  for edit credit in @credits { credit -= spent }
  (@marks[way], @stages[way], @credits[way], @steps[way]) =
    (key.mark(), key.stage, key.effort(), key.steps)
  way
}
