// The positions in a list, for searching or sorting several lists that run side by side.

// Returns 0, 1, 2 and so on, up to the last position in a list of this size.
pub fn below(size: Size) -> List<Size> {
  claim result == range_list(0, size)

  List.filled_by(size, i => i)
}
