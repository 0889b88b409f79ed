// Breaks an irregular history of whole numbers into nested cycles by rainflow counting.

pub module

must only panic explicitly

import sorted/numbers

part parts/points, parts/counting, parts/pieces, parts/tabulating, parts/wear, parts/shortening
part parts/terms, proofs/points, proofs/counting, proofs/pieces
