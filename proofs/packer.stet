// Why a cell's patches say what its children's labels are.

part of packer

// Reads patches as FORMAT.md says to, and returns the label that they give one child of the cell
// whose number is `distance` further on.
spec fn patched_label(
  level: Level,
  tokens: [Token],
  arrivals: [Label],
  distance: Int,
  child: Int,
) -> Label? {
  decreases tokens.size

  if tokens.is_empty() or tokens[0] / 256 != gap_context(level) { return none }
  gap = tokens[0] % 256
  if gap == skip {
    return patched_label(level, tokens[1..], arrivals, distance - gap, child)
  }

  if gap == end_of_section or tokens.size < 2 or tokens[1] / 256 != patch_context(level) {
    return none
  }

  mask = tokens[1] % 256
  if mask == 0 {
    return patched_label(level, tokens[2..], arrivals, distance - gap, child)
  }

  if arrivals.is_empty() { return none }
  if distance == gap and has_bit(mask, child) { return arrivals[0] }
  patched_label(level, tokens[2..], arrivals[1..], distance - gap, child)
}

// These two are what `add_patches` has left to write.
spec fn patch_tokens(level: Level, gap: u16, children: [Label; 8], wanted: Mask) -> [Token] {
  decreases (gap, wanted)

  if gap >= skip {
    return [token(gap_context(level), skip)] + patch_tokens(level, gap - skip, children, wanted)
  }

  taken = first_patch(children, wanted).1
  [token(gap_context(level), u8(gap)), token(patch_context(level), taken)]
    + if wanted & ~taken == 0 { [] } else { patch_tokens(level, 0, children, wanted & ~taken) }
}

spec fn patch_arrivals(children: [Label; 8], wanted: Mask) -> [Label] {
  decreases wanted
  claim every child in 0..8 {
    if has_bit(wanted, child) { result.has(children[child]) }
  }

  claim every found in result {
    any child in 0..8 { has_bit(wanted, child) and children[child] == found }
  }

  if wanted == 0 { return [] }
  (label, taken) = first_patch(children, wanted)
  [label] + patch_arrivals(children, wanted & ~taken)
}

proof fn patches_read_back(
  level: Level,
  gap: u16,
  children: [Label; 8],
  wanted: Mask,
  distance: Int,
  child: Int,
) {
  require 0 <= child < 8
  decreases (gap, wanted)

  spec tokens = patch_tokens(level, gap, children, wanted)
  spec arrivals = patch_arrivals(children, wanted)
  claim patched_label(level, tokens, arrivals, distance, child)
    == if distance == gap and has_bit(wanted, child) { children[child] } else { none }

  if gap >= skip {
    patches_read_back(level, gap - skip, children, wanted, distance - skip, child)
  } else {
    (label, taken) = first_patch(children, wanted)
    rest = wanted & ~taken
    prove tokens[0] % 256 == gap and tokens[1] % 256 == taken
    prove wanted == 0 or (arrivals[0] == label and arrivals[1..] == patch_arrivals(children, rest))
    if rest != 0 {
      patches_read_back(level, 0, children, rest, distance - gap, child)
    }
  }
}
