// A bin of one stock item, as the supervisor describes it.

// Small parts often cost less than a cent, so values go in steps of a tenth of one.
pub type Dollars = Decimal(3)

// These are the two ends of the ruler. No value can be entered that the ruler doesn't show.
pub const lowest_value: Dollars = 0.001
pub const highest_value: Dollars = 10_000

pub type UnitValue = Dollars where lowest_value <= it <= highest_value
pub type Quantity = Int where 1 <= it <= 10_000_000
pub type WholePercent = Int where 0 <= it <= 100

pub data Bin {
  name: Text,
  quantity: Quantity,
  unit_value: UnitValue,
  pack_size: Quantity,
  sealed_percent: WholePercent,
  location: Text = "",
}

pub fn Bin.title(self) -> Text {
  if @name.is_blank() { "Unnamed bin" } else { @name.trim() }
}

pub fn Bin.label(self) -> Text { "{@location.trim()} {@title()}".trim() }

// A part of a pack can't be sealed, so this rounds down.
pub fn Bin.sealed_packs(self) -> Int {
  claim 0 <= result * @pack_size <= @quantity

  // The sealed share of the bin fills this many packs, and not one more.
  claim 100 * result * @pack_size <= @quantity * @sealed_percent < 100 * (result + 1) * @pack_size

  @quantity * @sealed_percent / 100 / @pack_size
}

pub fn Bin.loose_pieces(self) -> Int {
  claim result + @sealed_packs() * @pack_size == @quantity

  @quantity - @sealed_packs() * @pack_size
}
