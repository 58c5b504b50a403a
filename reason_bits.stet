// Keeps a truck's reasons in a number, which vector code can work on.

import ./verdict { Reason }

// A set of reasons, with a bit for each.
internal type ReasonBits = u16

internal inline fn bit_of(reason: Reason) -> ReasonBits { u16(1) << Int(reason) }

internal inline fn bit_if(applies: Bool, reason: Reason) -> ReasonBits {
  if applies { bit_of(reason) } else { 0 }
}

internal proof fn reason_can_be_added(bits: ReasonBits, applies: Bool, added: Reason) {
  spec more = bits | bit_if(applies, added)

  claim every reason: Reason {
    has_bit(more, Int(reason)) == (has_bit(bits, Int(reason)) or (applies and reason == added))
  }

  claim bits >= 1 << Reason.all.size or more < 1 << Reason.all.size
}

internal proof fn bits_name_a_reason(bits: ReasonBits) {
  require bits < 1 << Reason.all.size
  claim (bits == 0) == every reason: Reason { not has_bit(bits, Int(reason)) }
}
