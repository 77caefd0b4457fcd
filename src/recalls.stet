// The recalled lots, and where their units are.
import unicode
import ./goods { Goods, Lot, units_in }
import ./lot_codes { anchors, are_alike, at_a_glance }
import ./notation { read_lot_code, read_product }
import ./stock { Holding, Stock, held_at }
import ./syntax { Reader, Token, mistake }

// With no product, it recalls every product's lot of that code.
pub data Recall { product: Text?, code: Text }

pub data Recalls { listed: Set<Recall> }

// What it means for a lot to be recalled.
pub spec fn is_recalled(recalls: Recalls, lot: Lot) -> Bool {
  any recall in recalls.listed {
    recall.code == lot.code and (recall.product is none or recall.product == lot.product)
  }
}

pub spec fn holds_recalled(recalls: Recalls, goods: Goods) -> Bool {
  any lot: Lot { is_recalled(recalls, lot) and units_in(goods, lot) > 0 }
}

pub fn Recalls.cover(self, lot: Lot) -> Bool {
  claim result == is_recalled(self, lot)

  @listed.has(Recall { product: lot.product, code: lot.code })
    or @listed.has(Recall { product: none, code: lot.code })
}

// Says whether these goods are a recalled unit, or hold one at any depth.
pub fn Recalls.reach(self, goods: Goods) -> Bool {
  claim result == holds_recalled(self, goods)

  match goods {
    :unit(lot) => @cover(lot)
    :package(_, inner) => inner.any(stack => @reach(stack.goods))
  }
}

// Each line is `PRODUCT lot CODE` or `lot CODE`.
pub fn parse(text: Str) -> Recalls {
  var reader = Reader(text), listed = Set<Recall>()
  while reader.find_line() {
    if could_be_bullet(reader.next) {
      fail mistake(reader.next.at, "remove the bullet, or put the name in quotes if it's a product")
    }

    product: Text? = if reader.next.is_word("lot") { none } else { read_product(edit reader) }
    _ = listed.add(Recall { product, code: read_lot_code(edit reader) })
    reader.need_line_end()
  }

  Recalls { listed }
}

// If a pasted `-` or `1.` were read as a product, the lot after it wouldn't be recalled.
fn could_be_bullet(token: Token) -> Bool {
  if token.form is :quoted { return false }
  chars = token.text.char_list()
  starts_like_name = unicode.is_letter(chars[0]) or unicode.is_digit(chars[0])
  not (starts_like_name and chars.any(c => unicode.is_letter(c)))
}

pub fn locate(stock: Stock, recalls: Recalls) -> List<Holding> {
  // Every recalled unit is found once, in the container that has it, and no clean unit is listed.
  claim every container: Int, lot: Lot {
    held_at(result, container, lot)
      == if is_recalled(recalls, lot) { stock.units_at(container, lot) } else { 0 }
  }

  stock.holdings().filter(held => recalls.cover(held.lot))
}

// The recalls that name none of these lots.
pub fn Recalls.unmatched(self, found: [Lot]) -> List<Recall> {
  var matched = Set<Recall>()
  for lot in found {
    _ = matched.add(Recall { product: lot.product, code: lot.code })
    _ = matched.add(Recall { product: none, code: lot.code })
  }

  @listed.keys().filter(recall => not matched.has(recall))
}

// Finds the clean lots that a slip of typing may have kept from being recalled, each with every
// recall that it resembles. Any product counts, since two people may name one product differently.
pub fn Recalls.lookalikes(self, lots: [Lot]) -> Map<Lot, List<Recall>> {
  by_anchors = @listed.keys().group_by(recall => anchors(recall.code))
  var lookalikes = Map<Lot, List<Recall>>()
  for lot in lots {
    if @cover(lot) or lookalikes.has(lot) { continue }
    candidates = by_anchors.get(anchors(lot.code)) else continue
    var similar = candidates.filter(recall => are_alike(recall.code, lot.code))

    // Those that read the same come first.
    reads_as = at_a_glance(lot.code)
    similar.sort_by_int(recall => Int(at_a_glance(recall.code) != reads_as))
    if not similar.is_empty() { lookalikes[lot] = similar }
  }

  lookalikes
}

pub fn Recall.text(self) -> Text {
  if @product is some(product) { return notation.lot_text(Lot { product, code: @code }) }
  "lot {notation.code_text(@code)} of any product"
}
