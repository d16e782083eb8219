#!/bin/sh
# survey.sh [LENGTH [WIDTH]]
#
# Writes photos.csv and overlaps.csv for a made-up trench, which was photographed as a grid at each
# of two digging stages. A few names say what demo/tool.sh is to do with that photograph.
set -eu

awk -v rows="${1:-40}" -v columns="${2:-5}" '
function name(stage, row, column,    number, mark) {
  number = row * columns + column
  if (number % 97 == 50) mark = "-blurred"
  else if (number % 1009 == 120) mark = "-damaged"
  else if (number % 23 == 7) mark = "-glare"
  # It rained before the end of the lower stage had been photographed.
  if (stage == "lower" && row >= rows * 0.7) mark = mark "-wet"
  return sprintf("%s-%04d%s.jpg", stage, number, mark)
}

BEGIN {
  print "photo,stage" > "photos.csv"
  print "first,second,matches" > "overlaps.csv"
  split("upper lower", stages)
  for (s = 1; s <= 2; s++) for (row = 0; row < rows; row++) for (column = 0; column < columns; column++) {
    photo = name(stages[s], row, column)
    print photo "," stages[s] > "photos.csv"
    for (down = 0; down <= 2; down++) for (across = -2; across <= 2; across++) {
      if (down == 0 && across <= 0) continue
      if (row + down >= rows || column + across < 0 || column + across >= columns) continue
      matches = int(900 / (down * down + across * across))
      print photo "," name(stages[s], row + down, column + across) "," matches > "overlaps.csv"
    }

    # The walls look the same at both stages.
    if (s == 1 && column == 0) print photo "," name("lower", row, 0) ",999" > "overlaps.csv"
  }
}'
