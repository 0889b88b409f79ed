// README.md's example of counting pieces apart.

import rainflow

fn main() {
  pieces: List<List<Int>> = [[0, 30, 70], [30, 60], [50, 100]]
  counted = rainflow.join(pieces.map(samples => rainflow.count_piece(samples)))
  for cycle in counted.cycles {
    Console.print("From {cycle.start.value} to {cycle.turn.value}")
  }
}
