// Divides a fixing among shipments.
import ./amounts { Tonnes, Weight }
import ./fixings { Fixing }
import ./records { Record, part_for, parts_among, parts_on }
import ./shipments { Shipment, entry_for }

// What each shipment gets, in the shipments' order, and what's left over.
pub data Shares { taken: List<Tonnes>, unassigned: Tonnes }

// A fixing that names a shipment goes only there, however late it is. Naming one doesn't make up
// for the wrong buyer or month.
fn is_eligible(shipment: Shipment, fixing: Fixing) -> Bool {
  terms = shipment.terms
  terms.month == fixing.month and terms.buyer.key == fixing.buyer.key and match fixing.target {
    some(target) => terms.place.is_same(target)
    none => fixing.date <= terms.deadline or shipment.loaded is not none
  }
}

// This is `is_eligible` for the claims, which mustn't share a slip with it.
pub spec fn may_take(shipment: Shipment, fixing: Fixing) -> Bool {
  shipment.terms.buyer.key == fixing.buyer.key
    and shipment.terms.month == fixing.month
    and if fixing.target is some(target) {
      shipment.terms.place.key() == target.key()
    } else {
      not (shipment.loaded is none and shipment.terms.deadline < fixing.date)
    }
}

pub spec fn is_by_deadline(queue: [Shipment]) -> Bool {
  every i in 0..queue.size {
    every j in 0..i { queue[j].terms.deadline <= queue[i].terms.deadline }
  }
}

// Puts the earliest deadline first. A tie goes by contract number, and then by the order given.
pub fn by_deadline(all: [Shipment]) -> List<Shipment> {
  claim is_by_deadline(result)
  claim is_permutation(result, all)

  all
    .sorted_by(shipment => shipment.terms.place.contract.key)
    .sorted_by(shipment => shipment.terms.deadline)
}

pub fn shares(queue: [Shipment], fixing: Fixing) -> Shares {
  proved require is_by_deadline(queue)
  claim result.taken.size == queue.size

  // Assigned and unassigned amounts add up exactly to the fixing.
  claim result.taken.sum(share => share.units) + result.unassigned.units == fixing.tonnes.units

  // A share goes only to an eligible shipment that has room for it.
  claim every i in 0..queue.size {
    result.taken[i] <= queue[i].open and (result.taken[i] == 0 or may_take(queue[i], fixing))
  }

  // No shipment gets anything while an eligible one with an earlier deadline is left open.
  claim every i in 0..queue.size {
    every j in 0..queue.size {
      if result.taken[i] > 0
          and may_take(queue[j], fixing)
          and queue[j].terms.deadline < queue[i].terms.deadline {
        result.taken[j] == queue[j].open
      }
    }
  }

  // Nothing is unassigned while an eligible shipment is left open.
  claim every i in 0..queue.size {
    if result.unassigned > 0 and may_take(queue[i], fixing) { result.taken[i] == queue[i].open }
  }

  var taken = List<Tonnes>(), left = fixing.tonnes
  for at, shipment in queue {
    invariant taken.size == at

    // Every kilogram is either in a share or still left.
    invariant taken.sum(share => share.units) + left.units == fixing.tonnes.units
    invariant every i in 0..at {
      taken[i] <= queue[i].open and (taken[i] == 0 or may_take(queue[i], fixing))
    }

    invariant every i in 0..at {
      if left > 0 and may_take(queue[i], fixing) { taken[i] == queue[i].open }
    }

    invariant every i in 0..at {
      every j in 0..i {
        if taken[i] > 0 and may_take(queue[j], fixing) { taken[j] == queue[j].open }
      }
    }

    share: Tonnes = if is_eligible(shipment, fixing) { min(left, shipment.open) } else { 0 }
    taken.push(share)
    left -= share
  }

  Shares { taken, unassigned: left }
}

// Enters each share on its shipment, and returns the record of them.
pub fn assign(edit queue: List<Shipment>, fixing: Fixing, half_lot: Weight = 0) -> Record {
  proved require is_by_deadline(queue)
  proved require every shipment in queue { not shipment.has(fixing.id) }
  claim queue.size == (old queue).size and result.fixing == fixing
  claim every i in 0..queue.size {
    is_given((old queue)[i], queue[i], fixing, shares(old queue, fixing).taken[i], half_lot)
  }

  claim result.unassigned == shares(old queue, fixing).unassigned
  claim if result.parts.is_empty() { queue == old queue }

  // The record names just the shipments that got a share, each with its own tonnes.
  claim result.parts == parts_among(queue, fixing.id, is_pending: true)

  divided = shares(queue, fixing)
  var record = Record(fixing)
  for at, share in divided.taken {
    invariant every i in at..queue.size { queue[i] == (old queue)[i] }
    invariant record.unassigned.units
      == divided.taken[at..].sum(rest => rest.units) + divided.unassigned.units

    invariant record.parts == parts_among(queue[..at], fixing.id, is_pending: true)

    prove parts_on(queue[at], fixing.id, true) == []
    if share == 0 { continue }
    queue[at].add(entry_for(fixing, share))
    queue[at].close_odd_balance(half_lot)
    prove parts_on(queue[at], fixing.id, true) == [part_for(queue[at].terms, share, true)]
    record.add(part_for(queue[at].terms, share, is_pending: true))
  }

  record
}

// Whether a shipment has gained just this share of the fixing, and any odd balance that the share
// leaves, and is otherwise as it was.
pub spec fn is_given(
  was: Shipment,
  now: Shipment,
  fixing: Fixing,
  share: Tonnes,
  half_lot: Weight,
) -> Bool {
  rest = was.open.units - share.units
  is_odd = share > 0 and was.loaded is not none and rest <= half_lot.units
  now.terms == was.terms
    and now.loaded == was.loaded
    and now.releases == was.releases
    and now.open.units == (if is_odd { 0 } else { rest })
    and now.odd.units == (if is_odd { rest } else { was.odd.units })
    and now.entries
      == if share == 0 { was.entries } else { was.entries + [entry_for(fixing, share)] }
}
