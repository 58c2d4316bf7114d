// What's assumed about the price that each home resells for.
import ./sheet { Contracts }

// The last line of a comparison by price, if one price for all could mislead.
pub fn same_price_note(contracts: Contracts) -> Str {
  values = contracts.map(contract => contract.home_value else contract.entry_price)
  if values.min() == values.max() { return "" }
  "Note: every home got the same resale price. If their values differ, compare by growth.\n"
}
