// What one person hands to another, and how it's packed.
import json { Json }

pub data Load is Json { copies: Size = 0, slips: Size = 0 }

pub type BundleSize = Int where 1 <= it <= 100

pub data Packing { bundles: Size, loose: Size }

pub fn Load.packing(self, bundle_size: BundleSize) -> Packing {
  claim result.bundles * bundle_size + result.loose == @copies
  claim result.loose < bundle_size

  Packing { bundles: @copies / bundle_size, loose: @copies % bundle_size }
}

// How many seals have to be broken to split this load into `parts`.
pub fn Load.bundles_to_open(self, parts: [Load], bundle_size: BundleSize) -> Int {
  // What's opened, and what came loose, make up just the loose copies that the parts need.
  claim if @copies == parts.sum(part => part.copies) {
    result >= 0
      and result * bundle_size + @copies % bundle_size
        == parts.sum(part => part.copies % bundle_size)
  }

  proof packings_add_up(parts, bundle_size)
  @packing(bundle_size).bundles - parts.sum(part => part.packing(bundle_size).bundles)
}

proof fn packings_add_up(parts: [Load], bundle_size: BundleSize) {
  claim parts.sum(part => part.copies)
    == parts.sum(part => part.packing(bundle_size).bundles) * bundle_size
      + parts.sum(part => part.copies % bundle_size)

  if parts.size > 0 { packings_add_up(parts[..parts.size - 1], bundle_size) }
}

expect Load { copies: 43 }.bundles_to_open([Load { copies: 25 }, Load { copies: 18 }], 20) == 1
expect Load { copies: 47 }.packing(20) == Packing { bundles: 2, loose: 7 }
expect Load { copies: 40 }.packing(20) == Packing { bundles: 2, loose: 0 }
expect Load {}.packing(20) == Packing { bundles: 0, loose: 0 }
