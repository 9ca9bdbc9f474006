// The voyage that's being played.
import ./rules/voyage { Voyage }
import ./scene/scenery { scenery_in }

pub var current = Voyage(u32.wrap(Random.below(1 << 32)))

pub live village = @current.village
pub live scenery = scenery_in(@village, @village.year)
