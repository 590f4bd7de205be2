test "stars go by the score, and only the third by the strokes" {
  scores = [0, 89, 90, 99, 100]
  expect scores.map(score => Rating { score, strokes: 5 }.stars(11)) == [0, 0, 1, 1, 3]
  expect scores.map(score => Rating { score, strokes: 11 }.stars(11)) == [0, 0, 1, 1, 3]
  expect scores.map(score => Rating { score, strokes: 12 }.stars(11)) == [0, 0, 1, 1, 2]
}
