// Who owns how much of the cable.
import ./agreement { MemberId, Members, Share }
import ./money { Amount, Balance }

// Each member's share, in the agreement's order.
pub type Ownership { pub readonly shares: List<Share> }
  claim @shares.sum(share => share.units) == Share(1).units
  claim every share in @shares { share >= 0 }

pub fn Ownership.new(members: Members) -> Ownership {
  Ownership { shares: members.map(member => Share(member.share)) }
}

// Returns each member's part of a funding call.
pub fn Ownership.apportion(self, total: Amount) -> List<Balance> {
  claim result.size == @shares.size
  claim result.sum(part => part.units) == total.units

  parts =
    total.split_by_weights(@shares.map(share => share.units)) else panic("the shares add up to one")
  parts.map(part => Balance(part))
}

// Who paid in a defaulter's place. Each list has an item for every member.
pub data Payers {
  // What each member advanced and can be given ownership for.
  advances: List<Balance>,
  // The rest of the defaulter's unpaid principal.
  shortfall: Balance,
  // The shares of the members that have paid their own calls, and 0 for the others.
  paid_up_shares: List<Share>,
}

spec fn Payers.includes(self, member: Int) -> Bool {
  @advances[member] > 0 or @paid_up_shares[member] > 0
}

// What one member receives of a forfeited share.
pub data Gain { for_advance: Share, for_shortfall: Share }

pub fn Gain.total(self) -> Share { @for_advance + @for_shortfall }

// Moves all of a defaulter's share to those who paid, and returns what each member gained. Returns
// none, and moves nothing, if there's a shortfall and nobody is paid up.
pub fn Ownership.forfeit(edit self, defaulter: MemberId, payers: Payers) -> List<Gain>? {
  require payers.advances.size == @shares.size, payers.paid_up_shares.size == @shares.size
  require payers.paid_up_shares.all(share => share >= 0)

  // The defaulter loses all of its share or none, and nobody else loses any.
  claim @shares.size == old @shares.size
  claim if result is none { @shares == old @shares }
  claim (result is none)
    == (payers.shortfall > 0 and payers.paid_up_shares.all(share => share == 0))
  claim if result is not none and not payers.includes(defaulter) { @shares[defaulter] == 0 }
  claim every member, share in @shares { member == defaulter or share >= (old @shares)[member] }

  // Only those who paid gain anything.
  claim every member, share in @shares { payers.includes(member) or share <= (old @shares)[member] }

  gains = try divide(@shares[defaulter], payers)
  @shares[defaulter] = 0
  for member, gain in gains {
    invariant @shares.sum(share => share.units) + gained(gains[member..]) == Share(1).units

    @shares[member] += gain.total()
  }

  gains
}

spec fn gained(gains: [Gain]) -> Int {
  gains.sum(gain => gain.for_advance.units + gain.for_shortfall.units)
}

fn divide(share: Share, payers: Payers) -> List<Gain>? {
  require share >= 0, payers.advances.size == payers.paid_up_shares.size

  claim if result is some(gains) {
    gains.size == payers.advances.size and gained(gains) == share.units
  }

  claim if result is some(gains) {
    every member, gain in gains {
      gain.for_advance >= 0
        and gain.for_shortfall >= 0
        and (gain.for_advance == 0 or payers.advances[member] > 0)
        and (gain.for_shortfall == 0 or payers.paid_up_shares[member] > 0)
    }
  }

  weights = payers.advances.map(advance => advance.units) + [payers.shortfall.units]
  by_principal = share.split_by_weights(weights) else panic("a defaulter owes some principal")
  members = payers.advances.size
  by_ownership = if payers.shortfall == 0 {
    List.filled(members, Share(0))
  } else {
    try by_principal[members].split_by_weights(payers.paid_up_shares.map(owned => owned.units))
  }

  var gains = List<Gain>()
  for member in 0..members {
    invariant gained(gains)
      == by_principal[..member].sum(part => part.units)
        + by_ownership[..member].sum(part => part.units)

    gains.push(Gain { for_advance: by_principal[member], for_shortfall: by_ownership[member] })
  }

  gains
}
