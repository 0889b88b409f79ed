// Breaks an irregular history of whole numbers into nested cycles by rainflow counting, estimates
// the wear that they do, and finds a shorter history that does nearly as much. Start from `count`.
//
// The code is in parts/, with the claims about each call, and the laws that compare several calls
// are in proofs/laws.stet. Every term that a public claim or a law uses is defined in terms/. The
// rest of proofs/ is lemmas, which needn't be read to know what's proved.

pub module

must only panic explicitly

import u128
import sorted/numbers

part parts/points, parts/counting, parts/pieces, parts/tabulating, parts/wear, parts/correcting
part parts/monitoring, parts/shortening

part terms/counting, terms/pairing, terms/curves, terms/refusals, terms/damage, terms/shortening

part proofs/laws
part proofs/points, proofs/counting, proofs/loops, proofs/pieces, proofs/wear, proofs/correcting
part proofs/largest, proofs/refusals, proofs/shortening, proofs/dropping, proofs/recounting
