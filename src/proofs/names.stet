// Lemmas about the distance between folders.

part of names

proof fn slashes_in_common(from: [u8], to: [u8], shared: Int, end: Int) {
  require 0 <= shared, 0 <= end <= from.size
  require start_alike(from, to, shared), not start_alike(from, to, shared + 1)
  claim range_list(0, end).count(i => is_shared_slash(from, to, i))
    == depth(from[..min(shared, end)])
  decreases end

  if end > 0 { slashes_in_common(from, to, shared, end - 1) }
}

// In a sorted list, a folder shares at least as much with `from` as any that's farther from it.
pub proof fn nearer_in_order(from: [u8], near: [u8], far: [u8]) {
  require far <= near <= from or from <= near <= far
  claim shared_depth(from, far) <= shared_depth(from, near)

  prove every i in 0..from.size {
    if is_shared_slash(from, far, i) { is_shared_slash(from, near, i) }
  } by {
    between_starts_alike(from, near, far, i + 1)
  }
}

proof fn between_starts_alike(from: [u8], near: [u8], far: [u8], size: Int) {
  require far <= near <= from or from <= near <= far
  require 0 <= size, start_alike(from, far, size)
  claim start_alike(from, near, size)
  decreases size

  if size > 0 { between_starts_alike(from, near, far, size - 1) }
}

pub proof fn none_is_nearer_than_itself(from: [u8], to: [u8]) {
  claim distance(from, from) <= distance(from, to)

  shares_at_most(from, to, from.size)
}

proof fn shares_at_most(from: [u8], to: [u8], end: Int) {
  require 0 <= end <= from.size
  claim range_list(0, end).count(i => is_shared_slash(from, to, i)) <= depth(from[..end])
  claim range_list(0, end).count(i => is_shared_slash(from, to, i))
    <= depth(to[..min(end, to.size)])
  decreases end

  if end > 0 { shares_at_most(from, to, end - 1) }
}
