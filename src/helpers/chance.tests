// For the scenes that draw their steps at random.
import random { Rng }

pub fn one_of<T: Copy + Owned>(edit rng: Rng, choices: [T]) -> T {
  rng.choice(choices) else panic("there's nothing to choose from")
}
