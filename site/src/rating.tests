test "stars go by the score, and only the third by the strokes" {
  scores = [0, 89, 90, 99, 100]
  expect scores.map(score => Rating { score, strokes: 5 }.stars(11)) == [0, 0, 1, 1, 3]
  expect scores.map(score => Rating { score, strokes: 11 }.stars(11)) == [0, 0, 1, 1, 3]
  expect scores.map(score => Rating { score, strokes: 12 }.stars(11)) == [0, 0, 1, 1, 2]
}

test "a best with no count of strokes has two stars at most" {
  expect [89, 96, 100].map(score => Rating { score, strokes: none }.stars(11)) == [0, 1, 2]
}

test "a higher score wins, and then fewer strokes, but a tie doesn't" {
  worst_first = [
    Rating { score: 87, strokes: 3 },
    Rating { score: 99, strokes: none },
    Rating { score: 99, strokes: 500 },
    Rating { score: 99, strokes: 4 },
    Rating { score: 100, strokes: none },
    Rating { score: 100, strokes: 7 },
    Rating { score: 100, strokes: 6 },
  ]
  for i, a in worst_first {
    for j, b in worst_first { expect a.beats(b) == (i > j) }
  }
}
