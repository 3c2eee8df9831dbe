// Bricks' descriptions in version 2, for the tests of the packer and the unpacker.

import ./codebook { Token, gap_context, patch_context, token }
import ./draft { end_of_section, skip }
import ./grid { Grid, Level, Region }
import ./packer { Packer }
import ./symmetry { Mask }

pub fn packer_of(brick: Grid) -> Packer {
  var batch = Packer.new()
  batch.add(brick, Region.whole(brick.shape))
  batch
}

pub data Patch { gap: u16, children: Mask }

pub fn patch(gap: u16, children: Mask) -> Patch { Patch { gap, children } }

// A section with no masks, written by hand.
pub fn section(level: Level, patches: [Patch]) -> List<Token> {
  var tokens = List<Token>()
  for Patch { gap, children } in patches {
    tokens.grow_by(gap / skip, token(gap_context(level), skip))
    tokens.extend([
      token(gap_context(level), u8(gap % skip)),
      token(patch_context(level), children),
    ])
  }

  tokens.push(token(gap_context(level), end_of_section))
  tokens
}
