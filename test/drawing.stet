// For the scripts that draw their questions at random.

import random { Rng }

pub fn one<T: Copy + Owned>(edit rng: Rng, choices: [T]) -> T { choices[rng.below(choices.size)] }
