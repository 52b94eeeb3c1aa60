// Carries CRCs through splitting, joining and reblocking. Each new checksum is derived from the old
// ones, so damage that happens between two checks is never written into a fresh one and forgotten.

pub module

import ./checksum

pub type Algorithm = checksum.Algorithm
pub type Checksum = checksum.Checksum
