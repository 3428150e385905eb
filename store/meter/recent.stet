// Keeps a reading for each of the latest whole seconds of filming.

pub type Recent<Reading: Plain> { seconds: Int, pub readonly readings: Deque<Reading> }

pub fn Recent.new(seconds: Int) -> Recent<Reading> { Recent { seconds, readings: Deque() } }

pub fn Recent.add(edit self, reading: Reading) {
  @readings.push_back(reading)
  if @readings.size > @seconds { @readings.pop_front() }
}
