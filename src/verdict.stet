// What follows from a finding's reports and products. Each function is given the rows of all the
// findings that are merged together, so a merge is just a longer list.
import json { Json }
import sql { Row }

// ## Credit

pub type Status = open | withdrawn | rejected
pub Status is Json
pub Status is Row

// ## Fixes

// A finding's note that it affects a product. Merged findings may each have one for that product.
pub data Affected { product_id: Int, has_fix: Bool }
pub Affected is Row

// A finding that names no product has had nothing fixed.
pub fn is_fixed(affected: [Affected]) -> Bool {
  claim result
    == (affected.size > 0 and every needed in affected {
      any other in affected { other.product_id == needed.product_id and other.has_fix }
    })

  affected.size > 0 and affected.all(needed => has_fix(affected, needed.product_id))
}

fn has_fix(affected: [Affected], product_id: Int) -> Bool {
  affected.any(each => each.product_id == product_id and each.has_fix)
}

// Merging with a fixed finding never hides a product that nobody has fixed.
pub proof fn merge_hides_no_unfixed_product(
  one: [Affected],
  other: [Affected],
  merged: [Affected],
  product_id: Int,
) {
  require is_permutation(merged, one + other)
  require any each in one { each.product_id == product_id }
  require every each in one + other {
    if each.product_id == product_id { not each.has_fix }
  }

  claim not is_fixed(merged)
}
