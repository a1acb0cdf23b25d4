// The rule that every Undo shares: a figure that she has changed since is newer, and stays.

// Gives a figure its earlier value, if it still holds what the undone step wrote there.
pub fn put_back<T: Equal + Copy + Owned>(edit figure: T, written: T, earlier: T) {
  if figure == written { figure = earlier }
}
