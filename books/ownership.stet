// Who owns how much of the cable.
import ./agreement { MemberId, Members, Share }
import ./money { Amount, Balance, is_proportional }

// Each member's share, in the agreement's order.
pub type Ownership { pub readonly shares: List<Share> }
  claim @shares.sum(share => share.units) == Share(1).units
  claim every share in @shares { share >= 0 }

pub fn Ownership.new(members: Members) -> Ownership {
  Ownership { shares: members.map(member => Share(member.share)) }
}

// Returns each member's part of a funding call.
pub fn Ownership.apportion(self, total: Amount) -> List<Balance> {
  claim result.size == @shares.size
  claim result.sum(part => part.units) == total.units
  claim every member, part in result {
    is_proportional(part.units, total.units, @shares[member].units, Share(1).units)
  }

  parts =
    total.split_by_weights(@shares.map(share => share.units)) else panic("the shares add up to one")
  parts.map(part => Balance(part))
}

// Who paid in a defaulter's place. Each list has an item for every member.
pub data Payers {
  // What each member advanced and can be given ownership for.
  advances: List<Balance>,
  // The rest of the defaulter's unpaid principal.
  shortfall: Balance,
  // The shares of the members that have paid their own calls, and 0 for the others.
  paid_up_shares: List<Share>,
}

pub spec fn Payers.includes(self, member: Int) -> Bool {
  @advances[member] > 0 or @paid_up_shares[member] > 0
}

// What one member receives of a forfeited share.
pub data Gain { for_advance: Share, for_shortfall: Share }

pub fn Gain.total(self) -> Share { @for_advance + @for_shortfall }

// Says that `gains` divide a share by the unpaid principal. Each lender gets its advance's part of
// it, and the shortfall's part goes to the paid-up members by ownership.
pub spec fn is_fair_division(gains: [Gain], share: Share, payers: Payers) -> Bool {
  principal = payers.advances.sum(advance => advance.units) + payers.shortfall.units
  for_shortfall = gains.sum(gain => gain.for_shortfall.units)
  paid_up = payers.paid_up_shares.sum(owned => owned.units)
  gains.size == payers.advances.size == payers.paid_up_shares.size
    and gained(gains) == share.units
    and is_proportional(for_shortfall, share.units, payers.shortfall.units, principal)
    and every member, gain in gains {
      is_proportional(gain.for_advance.units, share.units, payers.advances[member].units, principal)
        and is_proportional(
          gain.for_shortfall.units,
          for_shortfall,
          payers.paid_up_shares[member].units,
          paid_up,
        )
    }
}

// Moves all of a defaulter's share to those who paid, and returns what each member gained. Returns
// none, and moves nothing, if there's a shortfall and nobody is paid up.
pub fn Ownership.forfeit(edit self, defaulter: MemberId, payers: Payers) -> List<Gain>? {
  require payers.advances.size == @shares.size, payers.paid_up_shares.size == @shares.size
  require payers.paid_up_shares.all(share => share >= 0)

  // The defaulter loses all of its share or none, and nobody else loses any.
  claim @shares.size == old @shares.size
  claim if result is none { @shares == old @shares }
  claim (result is none)
    == (payers.shortfall > 0 and payers.paid_up_shares.all(share => share == 0))
  claim if result is not none and not payers.includes(defaulter) { @shares[defaulter] == 0 }
  claim every member, share in @shares { member == defaulter or share >= (old @shares)[member] }

  // Only those who paid gain anything.
  claim every member, share in @shares { payers.includes(member) or share <= (old @shares)[member] }

  // Each gains in proportion to what it paid, and its share grows by just that.
  claim if result is some(gains) {
    is_fair_division(gains, (old @shares)[defaulter], payers) and every member, gain in gains {
      gain.for_advance >= 0
        and gain.for_shortfall >= 0
        and (member == defaulter
          or @shares[member].units
            == (old @shares)[member].units + gain.for_advance.units + gain.for_shortfall.units)
    }
  }

  gains = try divide(@shares[defaulter], payers)
  @shares[defaulter] = 0
  for member, gain in gains {
    invariant @shares.sum(share => share.units) + gained(gains[member..]) == Share(1).units

    @shares[member] += gain.total()
  }

  gains
}

spec fn gained(gains: [Gain]) -> Int {
  gains.sum(gain => gain.for_advance.units + gain.for_shortfall.units)
}

fn divide(share: Share, payers: Payers) -> List<Gain>? {
  require share >= 0, payers.advances.size == payers.paid_up_shares.size
  require payers.paid_up_shares.all(owned => owned >= 0)

  claim if result is some(gains) { is_fair_division(gains, share, payers) }
  claim if result is some(gains) {
    every member, gain in gains {
      gain.for_advance >= 0
        and gain.for_shortfall >= 0
        and (gain.for_advance == 0 or payers.advances[member] > 0)
        and (gain.for_shortfall == 0 or payers.paid_up_shares[member] > 0)
    }
  }

  weights = payers.advances.map(advance => advance.units) + [payers.shortfall.units]
  by_principal = share.split_by_weights(weights) else panic("a defaulter owes some principal")
  members = payers.advances.size
  by_ownership = if payers.shortfall == 0 {
    List.filled(members, Share(0))
  } else {
    try by_principal[members].split_by_weights(payers.paid_up_shares.map(owned => owned.units))
  }

  spec principal = payers.advances.sum(advance => advance.units) + payers.shortfall.units
  spec paid_up = payers.paid_up_shares.sum(owned => owned.units)
  spec for_shortfall = by_principal[members].units
  prove weights.sum() == principal and principal > 0
  prove is_proportional(for_shortfall, share.units, payers.shortfall.units, principal)
  prove by_ownership.sum(part => part.units) == for_shortfall
  prove every member in 0..members {
    is_proportional(
      by_principal[member].units,
      share.units,
      payers.advances[member].units,
      principal,
    )
  }

  prove every member in 0..members {
    is_proportional(
      by_ownership[member].units,
      for_shortfall,
      payers.paid_up_shares[member].units,
      paid_up,
    )
  }

  var gains = List<Gain>()
  for member in 0..members {
    invariant gained(gains)
      == by_principal[..member].sum(part => part.units)
        + by_ownership[..member].sum(part => part.units)
    invariant gains.sum(gain => gain.for_shortfall.units)
      == by_ownership[..member].sum(part => part.units)
    invariant gains.size == member
    invariant every i, gain in gains {
      gain.for_advance == by_principal[i] and gain.for_shortfall == by_ownership[i]
    }

    gains.push(Gain { for_advance: by_principal[member], for_shortfall: by_ownership[member] })
  }

  prove gained(gains) == share.units
  prove gains.sum(gain => gain.for_shortfall.units) == for_shortfall
  gains
}
