// Reads the file of scans, and sorts them into batches.
import ./batch { Batch, BatchKey }
import ./places { Places }
import ./products { Product, Products }
import ./scan_order { ScanOrder }
import ./scan_row
import ./scans { Scan }
import ./sheet { Sheet }
import ./spellings { Spellings }

// A batch whose scans are still in the file's order.
type Draft { product: Product, code: Text, scans: List<Scan> = [] }

const columns: [Str] = ["time", "action", "product", "batch", "packs", "from", "to"]

pub fn parse(text: Str, products: Products, edit places: Places) -> List<Batch> {
  var rows = Sheet.new(text, columns), drafts = Map<BatchKey, Draft>()
  var spellings = Spellings.new(), order = ScanOrder.new()
  while rows.next() {
    name = rows.name("product")
    product = products.find(name) else fail rows.problem("no limits were given for {name}")
    code = rows.name("batch")
    scan = scan_row.parse(rows, edit places)
    key = BatchKey.new(product, code)
    if not drafts.has(key) { spellings.add(rows, product, code) }
    drafts.get_or_insert_by(key, () => Draft { product, code }).scans.push(scan)
    order.add(scan.time)
  }

  order.check(drafts.map((_, draft) => draft.scans[..]))
  drafts.map((_, draft) => Batch.new(draft.product, draft.code, draft.scans))
}
