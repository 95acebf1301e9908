// Divides `total` in proportion to the weights, and replaces each weight with its share. Every
// share is less than 1 from its exact value, and what rounding takes from one is carried to the
// next.
pub fn share_out(total: Int, edit weights: [Int]) {
  proved require total >= 0, weights.all(weight => weight >= 0)
  proved require total == 0 or 0 < weights.sum() <= Int.max_value()
  claim weights.sum() == total
  claim every at in 0..weights.size {
    weights[at] >= 0 and if (old weights)[at] == 0 { weights[at] == 0 }
  }

  claim if total > 0 {
    every at in 0..weights.size {
      is_fair(weights[at], total, (old weights)[at], (old weights).sum())
    }
  }

  if total == 0 {
    weights.fill(0)
    return
  }

  whole = i128(weights.sum())
  var carry: i128 = 0
  spec given = old weights
  for at, edit weight in weights {
    invariant 0 <= carry < whole
    invariant weights[..at].sum() * whole + carry == total * given[..at].sum()
    invariant every k in 0..at {
      weights[k] >= 0 and if given[k] == 0 { weights[k] == 0 }
    }

    invariant every k in 0..at { is_fair(weights[k], total, given[k], whole) }
    invariant every k in at..weights.size { weights[k] == given[k] }

    if weight == 0 { continue }
    due = i128(total) * i128(weight) + carry
    (weight, carry) = (Int(due / whole), due % whole)
  }
}

// The share is less than 1 from `total * weight / whole`.
spec fn is_fair(share: Int, total: Int, weight: Int, whole: Int) -> Bool {
  -whole < share * whole - total * weight < whole
}
