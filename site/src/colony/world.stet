// The whole colony. It knows nothing of the page or the GPU.
import random { Rng }
import ./pups { Pups }

pub const step_seconds: F32 = 1.0 / 60

pub type World { pub readonly pups: Pups, pub readonly time: F64 = 0.0, rng: Rng }

pub fn World.new(seed: Int) -> World {
  var rng = random.new(seed)
  World { pups: Pups(edit rng), rng }
}

pub fn World.step(edit self, seconds: F32) {
  @time += seconds
  @pups.step(edit @rng, seconds)
}
