// The onboard clock's two counters: whole seconds since power-on, and fine ticks within a second.
import json { Json }

// The counters as they were read, so `fine` may be over the modulus.
pub data Reading { coarse: u32, fine: u32 }
pub Reading is Json

pub fn Reading.is_before(self, other: Reading) -> Bool {
  @coarse < other.coarse or (@coarse == other.coarse and @fine < other.fine)
}

pub fn Reading.is_valid(self, modulus: Modulus) -> Bool { @fine < modulus }

// The number of fine ticks since power-on.
pub fn Reading.ticks(self, modulus: Modulus) -> i128 { i128(@coarse) * modulus + @fine }

// How many fine ticks make one second.
pub type Modulus = Int where 1 <= it <= 1 << 32

pub type FineBytes = Int where 1 <= it <= 4

// What the analyst declares about the fine counter: its modulus, and its width in a packet.
pub data Format { fine_modulus: Modulus, fine_bytes: FineBytes }

// A modulus that's too large for the field is a mistake, since the counter could never reach it.
pub fn Format.fits(self) -> Bool { @fine_modulus <= 1 << (8 * @fine_bytes) }

expect Format { fine_modulus: 65_536, fine_bytes: 2 }.fits()
expect not Format { fine_modulus: 65_537, fine_bytes: 2 }.fits()
