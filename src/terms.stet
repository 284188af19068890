// Reads the purchaser's file of products and licenses, and refuses terms that can't be applied.
import json { Json }
import ./catalog { Catalog, Mistake, Product }
import ./license { License }

pub data Terms { catalog: Catalog, licenses: List<License> }

data TermsFile { products: List<Product>, licenses: List<License> }
TermsFile is Json

// An unknown field is refused, since a misspelled "expires" would otherwise last forever.
pub fn Terms.read(contents: [u8]) -> Terms {
  entered = json.decode_strict<TermsFile>(contents.strip_prefix("\u{feff}") else contents)
  products = Catalog(entered.products)
  var ids = Set<Text>()
  for purchase in entered.licenses {
    if not ids.add(purchase.id) {
      fail Mistake { message: "license {purchase.id} is listed twice" }
    }

    if objection(purchase, products) is some(reason) {
      fail Mistake { message: "license {purchase.id}: {reason}" }
    }
  }

  Terms { catalog: products, licenses: entered.licenses }
}

pub fn Terms.allows_gathering(self) -> Bool {
  @licenses.any(purchase => purchase.covers_components)
}

fn objection(purchase: License, products: Catalog) -> Text? {
  (oldest, newest) = (purchase.oldest_version(), purchase.version)
  if oldest.compared_to(newest) > 0 { return "downgrade_to is newer than version" }
  for name in [purchase.product] + purchase.also_covers {
    product = products.find(name) else return "{name} isn't among the products"
    if products.counts_as_suite(name, newest.shared_with(oldest)) {
      return "{name} always counts as its suite, unless you mark it sold_separately"
    }

    for bound in [oldest, newest] {
      if bound.shortened(product.version_parts).compared_to(bound) != 0 {
        return "to license version {bound}, set the version_parts of {name} to {bound.parts.size}"
      }
    }
  }

  if purchase.covers_components and not products.can_gather(purchase.product) {
    return "covers_components needs a paid suite that includes a program that's sold separately"
  }

  none
}
