import ./samples { piece_at }

// The claims go by `overlap` and `is_inside`, so those have their edges worked out by hand.
test overlap {
  piece_at(:cushion, 300, depth: 100), piece_at(:basket, 489, depth: 219) => true
  piece_at(:cushion, 300, depth: 100), piece_at(:basket, 490, depth: 100) => false
  piece_at(:cushion, 300, depth: 100), piece_at(:basket, 300, depth: 220) => false
  piece_at(:basket, 489, depth: 219), piece_at(:sweater, 300, depth: 100) => true
  piece_at(:basket, 490, depth: 100), piece_at(:sweater, 300, depth: 100) => false
  piece_at(:basket, 300, depth: 220), piece_at(:sweater, 300, depth: 100) => false
  piece_at(:radiator, 300), piece_at(:cushion, 300, depth: 80)            => false
}

expect [99, 100, 860, 861].map(x => piece_at(:sill, x).is_inside()) == [false, true, true, false]
expect [79, 80].map(depth => piece_at(:cushion, 400, depth: depth).is_inside()) == [false, true]
expect [0, 1].map(depth => piece_at(:radiator, 400, depth: depth).is_inside()) == [true, false]
