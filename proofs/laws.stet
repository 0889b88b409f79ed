// The laws that compare several calls, or a call with the history that it came from.
//
// Each is a public lemma whose claims make the real calls, and is proved for all the calls that
// return. The lines below a law's claims are its proof.

part of rainflow

// However a history is cut, joining its pieces gives just what counting it at once does.
pub proof fn joining_equals_counting(stretches: [List<Int>], history: [Int]) {
  require history == stretches.flat_map(stretch => stretch)
  claim if counted_apart(stretches) returns joined and count(history) returns whole {
    joined == whole
  }

  if counted_apart(stretches) returns joined and count(history) returns whole {
    only_one_count(joined.cycles, whole.cycles, history)
  }
}

// So does a counter, once its cycles are in the order of their starts.
pub proof fn a_counter_equals_counting(stretches: [List<Int>], history: [Int]) {
  require history == stretches.flat_map(stretch => stretch)
  claim if counted_in_turn(stretches) returns in_turn and count(history) returns whole {
    in_turn == whole
  }

  if counted_in_turn(stretches) returns in_turn and count(history) returns whole {
    only_one_count(in_turn.cycles, whole.cycles, history)
  }
}

// A count's largest swing is the distance between the history's lowest and highest samples.
pub proof fn largest_swing_is_from_lowest_to_highest(history: [Int]) {
  spec lowest = history.min() else 0
  spec highest = history.max() else 0
  claim count(history).largest_swing() == highest - lowest

  prove every cycle in count(history).cycles { size_of(cycle) <= highest - lowest }
  prove every point in count(history).leftovers { lowest <= point.value <= highest }
}

// With the law above, a test history has the very swing between the recording's extremes.
pub proof fn shortening_keeps_the_extremes(
  history: [Int],
  curve: Curve,
  max_loss: Share,
  size: PointLimit?,
) {
  claim if count(history).shorten(curve, max_loss, size) returns short {
    short.history.min() == history.min() and short.history.max() == history.max()
  }

  if count(history).shorten(curve, max_loss, size) returns short {
    shortening_keeps_only_samples(count(history), short, history)
    shortening_spans_the_samples(count(history), short, history)
  }
}

// If the curve gives a life for a swing that was raised, widened at either end or both, it gives
// one for the original, which is no shorter.
pub proof fn higher_or_wider_does_no_less_damage(curve: Curve, original: Cycle, changed: Cycle) {
  require peak_of(original) <= peak_of(changed), size_of(original) <= size_of(changed)
  claim if curve.corrected_range(changed) returns range { curve.corrected_range(original) <= range }
  claim if curve.swing_life(changed) returns life and curve.has_int_lives() {
    curve.swing_life(original) >= life
      or curve.is_one_slope(curve.corrected_size(original), curve.corrected_size(changed))
  }

  correction_grows(curve, original, changed)

  // Life then follows the corrected range.
  lives_fall(curve, curve.corrected_size(original), curve.corrected_size(changed))
}

// A history is refused for Goodman's strength just when a sample reaches it, and the failure names
// the highest. This speaks only of samples, and not of the swings that they make.
pub proof fn overloads_are_refused(
  history: [Int],
  curve: Curve,
  range_width: BinWidth,
  mean_width: BinWidth,
  max_loss: Share,
  size: PointLimit?,
) {
  claim if count(history).damage(curve) fails ReachesStrength(fault) {
    curve.is_overloaded_by(history) and curve.names_highest_sample(fault, history)
  } else {
    not curve.is_overloaded_by(history)
  }

  claim if count(history).tabulate_damage(curve, range_width, mean_width) fails ReachesStrength(
    fault
  ) {
    curve.is_overloaded_by(history) and curve.names_highest_sample(fault, history)
  } else {
    not curve.is_overloaded_by(history)
  }

  claim if count(history).shorten(curve, max_loss, size) fails ReachesStrength(fault) {
    curve.is_overloaded_by(history) and curve.names_highest_sample(fault, history)
  } else {
    not curve.is_overloaded_by(history)
  }

  highest_load_is_highest_sample(count(history), history)
}

// A monitor only asks the curve about its leftovers, yet it's refused just as the count of all its
// samples is.
pub proof fn a_monitor_is_refused_as_the_whole_is(monitor: Monitor, history: [Int]) {
  require history == monitor.counter.history

  claim if count(history).damage(monitor.curve) fails ReachesStrength(whole) {
    monitor.damage() fails ReachesStrength(watched) and watched == whole
  }

  claim if count(history).damage(monitor.curve) fails BeyondCurve(whole) {
    monitor.damage() fails BeyondCurve(watched) and watched == whole
  }

  claim if count(history).damage(monitor.curve) succeeds { monitor.damage() succeeds }

  leftovers_have_the_worst_load(count(history), history, monitor.curve)
}

// A claim can't loop or edit a counter, so these two make the calls for the first two laws.

fn counted_apart(stretches: [List<Int>]) -> Count {
  claim is_count_of(result.cycles, result.leftovers, stretches.flat_map(stretch => stretch))

  var pieces = List<Piece>()
  for at, stretch in stretches {
    invariant pieces.flat_map(piece => piece.samples)
      == stretches[..at].flat_map(earlier => earlier)

    pieces.push(count_piece(stretch))
  }

  join(pieces)
}

fn counted_in_turn(stretches: [List<Int>]) -> Count {
  claim is_count_of(result.cycles, result.leftovers, stretches.flat_map(stretch => stretch))

  var counter = Counter(), cycles = List<Cycle>()
  for at, stretch in stretches {
    invariant counter.history == stretches[..at].flat_map(earlier => earlier)
    invariant cycles == paired(counter.history).closed

    cycles += counter.add(stretch)
  }

  in_order(cycles, counter.leftovers)
}
