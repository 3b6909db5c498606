// One batch of a product, with its scans in order of time.
import unicode
import ./products { Product }
import ./scans { Scan, in_order }

pub type Batch {
  pub readonly product: Product,
  pub readonly code: Text,
  pub readonly scans: List<Scan>,
}
  claim in_order(@scans)

pub fn Batch.new(take product: Product, take code: Text, take scans: List<Scan>) -> Batch {
  claim result.product == old product and result.code == old code

  // No scan is lost or repeated, and those with the same time keep their order.
  claim is_permutation(result.scans, old scans)
  claim keeps_ties(result.scans, old scans, (a, b) => a.time < b.time)

  scans.sort_by(scan => scan.time)
  Batch { product, code, scans }
}

// The scans that have been made by `time`, including any at that very time.
pub spec fn Batch.scans_by(self, time: Moment) -> [Scan] {
  claim result.size <= @scans.size and result == @scans[..result.size]
  claim every at, scan in @scans { (at < result.size) == (scan.time <= time) }

  @scans[..@scans.find_where(scan => scan.time > time) else @scans.size]
}

// What tells one batch from another. Two makers can use the same code, so it has the product too.
pub type BatchKey { product: Text, code_key: Text }

pub fn BatchKey.new(product: Product, code: Str) -> BatchKey {
  BatchKey { product: product.name, code_key: unicode.name_key(code) }
}

pub fn Batch.key(self) -> BatchKey { BatchKey.new(@product, @code) }
