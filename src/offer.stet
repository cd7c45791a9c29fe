// The form in which each way of learning offers its table, so that they can be compared.

import ./bounds { packed_total }
import ./format { Fragments }
import ./limits { Total }
import ./packer { Packer }

// A table, and a packed total that the samples are sure not to exceed with it.
pub data Offer { fragments: Fragments, total: Total }

// Packs the samples, so the total is exact.
pub fn Offer.measured(take fragments: Fragments, samples: [[u8]]) -> Offer {
  claim never panics
  claim result.fragments == fragments and result.total == packed_total(fragments, samples)

  packer = Packer(fragments)
  var total: Total = 0, packed = List<u8>()
  for sample in samples {
    packed.clear()
    packer.pack_into(sample, edit packed)
    total += packed.size
  }

  Offer { fragments, total }
}

pub spec fn Offer.holds_for(self, samples: [[u8]]) -> Bool {
  packed_total(@fragments, samples) <= @total
}
