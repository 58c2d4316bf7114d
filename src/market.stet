// What's assumed about the price that each home resells for.
import ./contract { Contract, Contracts, Month }
import ./growth { Growth, resale_price, value_on_leaving }
import ./money { Cents, dollars_text, max_cents }

// Either every home resells for one price, or each one's value changes at one yearly rate.
pub type Market = price(Cents) | growth(Growth)

// What a contract's home resells for, or none if it has no value to grow, or has grown too large.
pub spec fn resale_in(contract: Contract, month: Month, market: Market) -> Cents? {
  match market {
    :price(price) => price
    :growth(growth) => {
      price = value_on_leaving(try contract.home_value, growth, month)
      if 0 <= price <= max_cents { price } else { none }
    }
  }
}

// A contract's total cost. Contracts are only compared where each has a resale price.
pub spec fn cost_in(contract: Contract, month: Month, market: Market) -> Int {
  if resale_in(contract, month, market) is some(price) {
    contract.terms(month).cost(price)
  } else {
    0
  }
}

pub type NoResale = no_home_value | too_large(name: Text)

pub NoResale is Shown {
  fn text(self) -> Text {
    match self {
      :no_home_value => "comparing by growth needs the column home_value"
      :too_large(name) => "the home under {name} would resell for over {dollars_text(max_cents)}"
    }
  }
}

// Returns each contract's resale price, or fails for the first that has none.
pub fn resales(contracts: [Contract], month: Month, market: Market) -> List<Cents> {
  claim succeeds == every contract in contracts { resale_in(contract, month, market) is not none }
  claim if succeeds {
    result.size == contracts.size
      and every index, contract in contracts { resale_in(contract, month, market) == result[index] }
  }

  var prices = List<Cents>()
  for contract in contracts {
    prices.push(match market {
      :price(price) => price
      :growth(growth) => {
        value = contract.home_value else fail NoResale.no_home_value
        resale_price(value, growth, month) else fail NoResale.too_large(contract.name)
      }
    })
  }

  prices
}

// The last line of a comparison by price, if one price for all could mislead.
pub fn same_price_note(contracts: Contracts) -> Str {
  values = contracts.map(contract => contract.likely_value())
  if values.min() == values.max() { return "" }
  "Note: every home got the same resale price. If their values differ, compare by growth.\n"
}
