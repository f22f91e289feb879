// What tests in other files need of a Clip's private parts. No build includes this.

// Returns a clip of one shot whose moves are exactly these. A frame whose move is none is flagged.
pub fn clip_of_moves(size: FrameSize, moves: [Motion?]) -> Clip {
  estimates = moves.map(move => match move {
    some(known) => Estimate.found(known)
    none => Estimate.doubted(:too_few_points)
  })

  Clip { size, seed: 1, shots: [estimates] }
}
