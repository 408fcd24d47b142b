// What one person hands to another, and how it's packed.

pub data Load { copies: Size = 0, slips: Size = 0 }

pub type BundleSize = Int where 1 <= it <= 100

pub data Packing { bundles: Size, loose: Size }

pub fn Load.packing(self, bundle_size: BundleSize) -> Packing {
  claim result.bundles * bundle_size + result.loose == @copies
  claim result.loose < bundle_size

  Packing { bundles: @copies / bundle_size, loose: @copies % bundle_size }
}

// How many seals have to be broken to split this load into `parts`.
pub fn Load.bundles_to_open(self, parts: [Load], bundle_size: BundleSize) -> Int {
  @packing(bundle_size).bundles - parts.sum(part => part.packing(bundle_size).bundles)
}

expect Load { copies: 43 }.bundles_to_open([Load { copies: 25 }, Load { copies: 18 }], 20) == 1
expect Load { copies: 47 }.packing(20) == Packing { bundles: 2, loose: 7 }
expect Load { copies: 40 }.packing(20) == Packing { bundles: 2, loose: 0 }
expect Load {}.packing(20) == Packing { bundles: 0, loose: 0 }
