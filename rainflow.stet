// Breaks an irregular history of whole numbers into nested cycles by rainflow counting, estimates
// the wear that they do, and finds a shorter history that does nearly as much. Start from `count`.
//
// The code is in parts/. Its claims are worded in the terms of parts/terms.stet, and proofs/ has
// the lemmas behind them, and the laws that compare several calls.

pub module

must only panic explicitly

import u128
import sorted/numbers

part parts/points, parts/counting, parts/pieces, parts/tabulating, parts/wear, parts/correcting
part parts/monitoring, parts/shortening, parts/terms, proofs/points, proofs/counting, proofs/loops
part proofs/pieces, proofs/wear, proofs/correcting, proofs/dropping, proofs/recounting
part proofs/largest, proofs/shortening, proofs/overloads
