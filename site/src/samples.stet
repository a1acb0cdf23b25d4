// The bins that a new clipboard comes with.
import ./bin { Bin }

pub const washers = Bin {
  name: "M6 washers",
  quantity: 2400,
  unit_value: 0.04,
  pack_size: 100,
  sealed_percent: 90,
}
