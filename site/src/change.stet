// What a paste or a removal did to one bin, and how that's taken back.
import ./bin { Bin }
import ./board { Sheet }
import ./later_edits { put_back }

// An update changes a bin's figures, and never its location or its name.
pub type Change = added(Sheet) | updated(id: Int, before: Bin, after: Bin) | removed(Sheet)

pub fn Change.id(self) -> Int {
  match self {
    :added(sheet) | :removed(sheet) => sheet.id
    :updated(id, _, _) => id
  }
}

// A bin is none while it's off the board. Whatever she has done to it by hand since then stays.
pub fn Change.taken_back_from(self, now: Bin?) -> Bin? {
  match self {
    :added(sheet) => if now == sheet.bin { none } else { now }
    :removed(sheet) => now else sheet.bin
    :updated(_, before, after) => {
      var bin = try now
      put_back(edit bin.quantity, after.quantity, before.quantity)
      put_back(edit bin.unit_value, after.unit_value, before.unit_value)
      put_back(edit bin.pack_size, after.pack_size, before.pack_size)
      put_back(edit bin.sealed_percent, after.sealed_percent, before.sealed_percent)
      bin
    }
  }
}
