// Why the rounding to whole packs is always less than a pack.
part of explanation

proof fn rounding_adds_part_of_a_pack(terms: Terms, raised: Int, wanted: Int) {
  require 0 <= raised <= wanted <= Int.max_value() and supplier_accepts(terms, wanted)
  require raised == 0 or raised >= terms.minimum
  require every other: Int {
    if raised <= other < wanted { not supplier_accepts(terms, other) }
  }

  claim wanted - raised < terms.pack_size

  // Otherwise the supplier would sell one pack less, and that would be enough.
  prove if 0 < raised <= wanted - terms.pack_size {
    supplier_accepts(terms, wanted - terms.pack_size)
  }
}
