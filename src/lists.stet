// What the prelude's lists lack.

// The position of each item in a list of this size.
pub fn positions(count: Size) -> List<Size> {
  claim result == range_list(0, count)

  List.filled_by(count, at => at)
}
