#!/bin/sh
# Runs the built program, $PROGRAM, on surveys that list chance matches between distant photographs.
# The tool is sh, which runs the files build and join.
set -eu

echo 'sort -u "$1"/left/placed.txt "$1"/right/placed.txt > "$1/model/placed.txt"' > join

# Ten photographs each overlap the next two, and a build is a bad fit unless its own really overlap.
awk 'function name(i) { return substr("abcdefghij", i, 1) ".jpg" }
  BEGIN { print "photo,stage" > "photos.csv"; print "first,second,matches" > "overlaps.csv"
    for (i = 1; i <= 10; i++) { print name(i) ",I" > "photos.csv"
      if (i <= 9) print name(i) "," name(i + 1) ",900" > "overlaps.csv"
      if (i <= 8) print name(i) "," name(i + 2) ",300" > "overlaps.csv" }
    print "a.jpg,i.jpg,1" > "overlaps.csv" }'
cat > build <<'END'
awk '{ at = index("abcdefghij", substr($0, 1, 1)); if (NR > 1 && at - last > 2) exit 3; last = at }' \
  "$1/photos.txt" || exit 3
cp "$1/photos.txt" "$1/model/placed.txt"
END
"$PROGRAM" photos.csv overlaps.csv --tool sh --out small --memory 1G --jobs 1 --min-shared 2 \
  --group-size 4 --base-memory 64M --build-memory 1M --join-memory 32M --retries 0 > out 2> err
diff - out <<END
Placed 10 of 10 photographs in 1 model.

Model  Stage  Photographs  Folder
    1  I               10  jobs/7/model
END

# A row of 1,000, with 50, 500 or 1,000 overlaps of 1 match. A build places the longest run of
# photographs that really overlap.
cat > build <<'END'
sort -n "$1/photos.txt" | awk '{ if ($0 - last > 8) n = 0; run[++n] = $0; last = $0 + 0
  if (n > most) { most = n; for (i = 1; i <= n; i++) best[i] = run[i] } }
  END { for (i = 1; i <= most; i++) print best[i] }' > "$1/model/placed.txt"
END
for step in 20 2 1; do
  awk -v step="$step" '
    BEGIN { print "photo,stage" > "photos.csv"; print "first,second,matches" > "overlaps.csv"
      for (i = 1; i <= 1000; i++) { print i ".jpg,I" > "photos.csv"
        for (d = 1; d <= 8 && i + d <= 1000; d++) print i ".jpg," i + d ".jpg," int(900 / d) > "overlaps.csv"
        if (i % step == 0) print i ".jpg," i * i % 1009 % 1000 + 1 ".jpg,1" > "overlaps.csv" } }'
  "$PROGRAM" photos.csv overlaps.csv --tool sh --out "row$step" --memory 8G --jobs 1 > out 2> err
  diff - out <<END
Placed 1,000 of 1,000 photographs in 1 model.

Model  Stage  Photographs  Folder
    1  I             1000  jobs/61/model
END
  [ "$(ls "row$step/jobs" | wc -l)" = 61 ]
done
