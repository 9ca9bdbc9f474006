// The voyage that's being played.
import ./rules/voyage { Voyage }

pub var current = Voyage(u32.wrap(Random.below(1 << 32)))
