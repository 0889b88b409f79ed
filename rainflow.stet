// Breaks an irregular history of whole numbers into nested cycles by rainflow counting, estimates
// the wear that they do, and finds a shorter history that does nearly as much. Start from `count`.
//
// The code is in parts/. Its public claims are worded in the terms of terms/, and proofs/ has the
// lemmas behind them, and the laws that compare several calls.

pub module

must only panic explicitly

import u128
import sorted/numbers

part parts/points, parts/counting, parts/pieces, parts/tabulating, parts/wear, parts/correcting
part parts/monitoring, parts/shortening

part terms/counting, terms/pairing, terms/curves, terms/refusals, terms/damage, terms/shortening

part proofs/points, proofs/counting, proofs/loops, proofs/pieces, proofs/wear, proofs/correcting
part proofs/largest, proofs/overloads, proofs/shortening, proofs/dropping, proofs/recounting
