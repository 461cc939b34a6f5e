// Who owns how much of the cable.
import ./agreement { Members, Share }
import ./money { Amount, Balance }

// Each member's share, in the agreement's order.
pub type Ownership { pub readonly shares: List<Share> }
  claim @shares.sum(share => share.units) == Share(1).units
  claim every share in @shares { share >= 0 }

pub fn Ownership.new(members: Members) -> Ownership {
  Ownership { shares: members.map(member => Share(member.share)) }
}

// Returns each member's part of a funding call.
pub fn Ownership.apportion(self, total: Amount) -> List<Balance> {
  claim result.size == @shares.size
  claim result.sum(part => part.units) == total.units

  parts =
    total.split_by_weights(@shares.map(share => share.units)) else panic("the shares add up to one")
  parts.map(part => Balance(part))
}
