// Visits the bits that are set in a mask, lowest first.

import masks

pub data SetBits { mask: u64 }

pub inline fn set_bits(mask: u64) -> SetBits { SetBits { mask } }

pub SetBits is Iterator {
  inline fn next(edit self) -> masks.Lane64? {
    claim if result is some(bit) {
      has_bit(old @mask, bit)
        and every k in 0..64 { has_bit(@mask, k) == (has_bit(old @mask, k) and k != bit) }
    } else {
      @mask == 0 and old @mask == 0
    }

    if @mask == 0 { return none }
    bit = masks.first_set_bit(@mask)
    @mask = masks.clear_first_set_bit(@mask)
    bit
  }
}

// Whether all the bits that are left to visit are from this mask.
pub spec fn SetBits.are_from(self, mask: u64) -> Bool {
  every k in 0..64 {
    if has_bit(@mask, k) { has_bit(mask, k) }
  }
}

pub spec fn SetBits.have_passed(self, mask: u64, bit: Int) -> Bool {
  has_bit(mask, bit) and not has_bit(@mask, bit)
}

expect set_bits(0).list() == []
expect set_bits(0x8000_0000_0000_0005).list() == [0, 2, 63]
