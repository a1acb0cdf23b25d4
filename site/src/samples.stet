// The bins that a new board comes with.
import ./bin { Bin }

pub const washers = Bin {
  name: "M6 washers",
  quantity: 2400,
  unit_value: 0.04,
  pack_size: 100,
  sealed_percent: 90,
}

pub const bearings = Bin {
  name: "Ball bearings",
  quantity: 180,
  unit_value: 12.5,
  pack_size: 10,
  sealed_percent: 85,
}

// Between them, they show each method winning, and a tie.
pub const all: List<Bin> = [
  washers,
  Bin { name: "Flange nuts", quantity: 5000, unit_value: 0.22, pack_size: 200, sealed_percent: 80 },
  bearings,
  Bin {
    name: "Cable ties",
    quantity: 20_000,
    unit_value: 0.008,
    pack_size: 250,
    sealed_percent: 98,
  },
  Bin { name: "Odd springs", quantity: 60, unit_value: 0.35, pack_size: 50, sealed_percent: 0 },
]
