// Who owns how much of the cable.
import ./agreement { MemberId, Members, Share }
import ./money { Amount, Balance }

// Each member's share, in the agreement's order.
pub type Ownership { pub readonly shares: List<Share> }
  claim @shares.sum(share => share.units) == Share(1).units
  claim every share in @shares { share >= 0 }

pub fn Ownership.new(members: Members) -> Ownership {
  Ownership { shares: members.map(member => Share(member.share)) }
}

// Returns each member's part of a funding call.
pub fn Ownership.apportion(self, total: Amount) -> List<Balance> {
  claim result.size == @shares.size
  claim result.sum(part => part.units) == total.units

  parts =
    total.split_by_weights(@shares.map(share => share.units)) else panic("the shares add up to one")
  parts.map(part => Balance(part))
}

// Who paid in a defaulter's place. Each list has an item for every member.
pub data Payers {
  // What each member advanced and can be given ownership for.
  advances: List<Balance>,
  // The rest of the defaulter's unpaid principal.
  shortfall: Balance,
  // The shares of the members that have paid their own calls, and 0 for the others.
  paid_up_shares: List<Share>,
}

// What one member receives of a forfeited share.
pub data Gain { for_advance: Share, for_shortfall: Share }

pub fn Gain.total(self) -> Share { @for_advance + @for_shortfall }

// Moves all of a defaulter's share to those who paid, and returns what each member gained. Returns
// none, and moves nothing, if there's a shortfall and nobody is paid up.
pub fn Ownership.forfeit(edit self, defaulter: MemberId, payers: Payers) -> List<Gain>? {
  require payers.advances.size == @shares.size, payers.paid_up_shares.size == @shares.size

  gains = try divide(@shares[defaulter], payers)
  @shares[defaulter] = 0
  for member, gain in gains { @shares[member] += gain.total() }
  gains
}

fn divide(share: Share, payers: Payers) -> List<Gain>? {
  weights = payers.advances.map(advance => advance.units) + [payers.shortfall.units]
  by_principal = share.split_by_weights(weights) else panic("a defaulter owes some principal")
  members = payers.advances.size
  by_ownership = if payers.shortfall == 0 {
    List.filled(members, Share(0))
  } else {
    try by_principal[members].split_by_weights(payers.paid_up_shares.map(owned => owned.units))
  }

  List.filled_by(members, i => Gain {
    for_advance: by_principal[i],
    for_shortfall: by_ownership[i],
  })
}
