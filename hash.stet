// Hashing labels, for the search index and for small caches.

import ./grid { Label }

// Multiplying by 2^32 over the golden ratio spreads out labels that are numbered in steps of any
// size. It mixes the high bits best, so take those.
pub inline fn spread(label: Label) -> u32 { label *% 0x9e37_79b9 }
