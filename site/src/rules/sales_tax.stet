// The sales tax on the provider's bill.
import unicode
import ./tariff { Cents }

pub type Thousandths = Decimal(3)

// A percent.
pub type TaxRate = Thousandths where 0 <= it <= 50

pub const rate_limits = "A tax rate is a percent from 0 to 50, with up to three decimals."

// A rate of 100% would have this many units. An exact tax is counted in this many parts of a cent.
pub const tax_parts_per_cent = 100_000

pub fn read_rate(typed: Str) -> TaxRate? { TaxRate.of(try Thousandths.read(unicode.trim(typed))) }

// With no zeros after the last decimal that counts.
pub fn write_rate(rate: TaxRate) -> Text {
  var text = "{rate}"
  while text.ends_with("0") { text.truncate(text.size - 1) }
  text.strip_suffix(".") else text
}

// Whether `tax` is that percent of the bill to the nearest cent, where half a cent rounds up.
pub spec fn is_tax_to_nearest_cent(tax: Cents, rate: TaxRate, bill: Cents) -> Bool {
  -50_000 < tax * 100_000 - bill * rate.units <= 50_000
}

pub fn tax_on(bill: Cents, rate: TaxRate) -> Cents {
  require bill >= 0
  claim is_tax_to_nearest_cent(result, rate, bill)

  Int((i128(bill) * rate.units + tax_parts_per_cent / 2) / tax_parts_per_cent)
}
