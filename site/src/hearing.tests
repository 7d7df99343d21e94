// Helpers that hear the page, by looking at the calls that it has made to a fake speaker.
import ./flutes { Speaker }

pub data FakeSpeaker {}

pub FakeSpeaker is Speaker {
  fn wake(self) -> Bool { true }
  fn hum(self, _frequencies: [F64]) {}
  fn pluck(self, _frequencies: [F64]) {}
  fn damp(self) {}
}

// The frequencies that it's holding.
pub fn hum() -> List<Text> {
  call = Speaker.hum.calls.last() else return []
  in_hertz(call.args.frequencies)
}

// The frequencies of each pluck so far.
pub fn plucks() -> List<List<Text>> {
  Speaker.pluck.calls.map(call => in_hertz(call.args.frequencies))
}

fn in_hertz(frequencies: [F64]) -> List<Text> { frequencies.map(hertz => hertz.to_fixed(1)) }
