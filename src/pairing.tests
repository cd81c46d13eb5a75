fn partners(scores: [List<Score>]) -> List<Size?> { settle(scores, scores[0].size).column_of }

test "takes the clearly best match" {
  expect partners([[90, 70], [70, 0]]) == [0, none]
  expect partners([[70, 75]]) == [1]
}

test "leaves a tie or a near tie, in either direction" {
  expect partners([[70, each(70, 74)]]) == [none]
  expect partners([[70], [each(70, 74)]]) == [none, none]
  expect open_choices([70, 0, 74, 69, 99], [none, none, none, none, 0]) == [0, 2]
}

test "a tie is over once one of its sides is clearly taken" {
  expect partners([[70, 70], [0, 90]]) == [0, 1]
}

test "an item doesn't settle for less while its best match is undecided" {
  expect partners([[90, 90, 0], [0, 80, 60]]) == [none, none]
}

type Level = Int where 0 <= it <= 4

test "the order of the columns makes no difference" (levels: [[Level; 3]; 3]) {
  scores = levels.map(line => line.map(level => Score(level * 3)))
  mirrored = scores.map(line => line.reversed())
  expect partners(mirrored).map(partner => partner.map(column => 2 - column))
    == partners(scores).map(partner => partner.map(column => Int(column)))
}

test "the best of several matches is clear unless another ties or nearly ties with it" {
  expect clear_best([70, 0, 75]) == 2
  expect clear_best([70, 0, each(70, 74)]) is none
  expect clear_best([0]) is none and clear_best([]) is none
}
