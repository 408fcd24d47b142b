// What one person hands to another, and how it's packed.

pub data Load { copies: Size = 0, slips: Size = 0 }

pub type BundleSize = Int where 1 <= it <= 100

pub data Packing { bundles: Size, loose: Size }

pub fn Load.packing(self, bundle_size: BundleSize) -> Packing {
  claim result.bundles * bundle_size + result.loose == @copies
  claim result.loose < bundle_size

  Packing { bundles: @copies / bundle_size, loose: @copies % bundle_size }
}

expect Load { copies: 47 }.packing(20) == Packing { bundles: 2, loose: 7 }
expect Load { copies: 40 }.packing(20) == Packing { bundles: 2, loose: 0 }
expect Load {}.packing(20) == Packing { bundles: 0, loose: 0 }
