// The text that fixes everything about an exercise that its crew doesn't decide.
import codec
import random { Rng }
import sha256

pub type Seed = Text where 1 <= it.char_count() <= 80

pub fn unguessable() -> Seed {
  claim last Random.bytes(16) returned drawn and result == codec.hex(drawn)

  codec.hex(Random.bytes(16))
}

pub type Purpose = briefing | dinghy

// Each purpose has its own generator. They're made by a hash, so that what the crew is shown from
// one gives away nothing about the others.
pub fn generator(seed: Seed, purpose: Purpose) -> Rng {
  random.new(sha256.sha256("{purpose.name} {seed}").load_le64(0))
}
