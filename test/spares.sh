#!/bin/sh
# Has the built program, $PROGRAM, build again where --clean removed the piece that linked two models.
set -eu
. "$(dirname "$0")/helpers.sh"

scene "job 2's piece is removed after its joins crash, and a resume builds there again"
survey a:I b:I c:I d:I e:I f:I g:I h:I
tool 'if grep -q c.jpg "$1/photos.txt" && grep -q f.jpg "$1/photos.txt"; then skip="[cf].jpg"; else skip=none; fi
grep -v "$skip" "$1/photos.txt" > "$1/model/placed.txt"
echo mesh > "$1/model/mesh.txt"' 'exit 1'
excavate 0 --memory 1G --min-shared 1 --retries 0 --clean <<END
Placed 8 of 8 photographs in 2 models.

Model  Stage  Photographs  Folder
    1  I                4  jobs/1/model
    2  I                4  jobs/5/model

Weak link  Shared  Near   Why they aren't joined
1 and 2         0  d.jpg  they share too few placed photographs
END
expect_jobs '2 3 4 6 7' '1 5'
tool "$builds" "$joins"
one_model 8 10 | excavate 0 --memory 1G --min-shared 1 --retries 0 --resume --clean
one_model 8 10 | excavate 0 --memory 1G --min-shared 1 --retries 0 --resume --clean
[ ! -s err ]

scene "the same in a row of 99, with the usual options, where the first build can't place five"
awk 'BEGIN { print "photo,stage" > "photos.csv"; print "first,second,matches" > "overlaps.csv"
  for (i = 1; i <= 99; i++) { printf "p%02d.jpg,I\n", i > "photos.csv"
    for (d = 1; d <= 8 && i + d <= 99; d++)
      printf "p%02d.jpg,p%02d.jpg,%d\n", i, i + d, 900 / d > "overlaps.csv" } }'
patchy='if grep -q p01 "$1/photos.txt"; then skip="p3[3-7]"; else skip=none; fi
grep -v "$skip" "$1/photos.txt" > "$1/model/placed.txt"
echo mesh > "$1/model/mesh.txt"'
set -- photos.csv overlaps.csv --tool sh --out site --memory 8G --jobs 1 --clean
tool "$patchy" 'exit 1'
"$PROGRAM" "$@" > out 2> err
grep -q '^job 2: removed its model' err
tool "$patchy" "$joins"
"$PROGRAM" "$@" --resume > out 2> err
grep -q '^Placed 99 of 99 photographs in 1 model' out

scene "a cleaned folder that an older version began, and a later one went on with, is resumed"
survey a:I b:I c:I d:I e:I f:I g:I h:I
tool "$builds" "$joins"
mkdir -p site/jobs/1/model site/jobs/5/model
printf '%s.jpg\n' a b c d > site/jobs/1/model/placed.txt
printf '%s.jpg\n' e f g h > site/jobs/5/model/placed.txt
for job in 1 5; do echo mesh > "site/jobs/$job/model/mesh.txt"; done
cat > site/record.jsonl <<'END'
"began"
{"build":{"id":1,"group":["a.jpg","b.jpg","c.jpg","d.jpg"],"placed":["a.jpg","b.jpg","c.jpg","d.jpg"]}}
{"build":{"id":2,"group":["c.jpg","d.jpg","e.jpg","f.jpg"],"placed":["d.jpg","e.jpg"]}}
{"join":{"id":3,"setback":"crashed","left":1,"right":2,"bridge":["d.jpg"]}}
{"join":{"id":4,"setback":"crashed","left":1,"right":2,"bridge":["d.jpg"]}}
{"build":{"id":5,"group":["e.jpg","f.jpg","g.jpg","h.jpg"],"placed":["e.jpg","f.jpg","g.jpg","h.jpg"]}}
{"join":{"id":6,"setback":"crashed","left":2,"right":5,"bridge":["e.jpg"]}}
{"join":{"id":7,"setback":"crashed","left":2,"right":5,"bridge":["e.jpg"]}}
{"finished":[1,2,5]}
{"cleaned":{"removed":[2,3,4,6,7],"reported":[1,5],"spares":[{"id":2}]}}
"began"
{"build":{"id":8,"group":["c.jpg","d.jpg","e.jpg","f.jpg"],"placed":["d.jpg","e.jpg"],"remakes":2,"files":[{"name":"mesh.txt","size":5},{"name":"placed.txt","size":12}]}}
{"join":{"id":9,"setback":"crashed","left":5,"right":8,"bridge":["e.jpg"]}}
{"join":{"id":10,"setback":"crashed","left":5,"right":8,"bridge":["e.jpg"]}}
{"join":{"id":11,"setback":"crashed","left":1,"right":8,"bridge":["d.jpg"]}}
{"join":{"id":12,"setback":"crashed","left":1,"right":8,"bridge":["d.jpg"]}}
{"finished":[5,1,8,2]}
{"cleaned":{"removed":[8,9,10,11,12],"reported":[1,5],"spares":[{"id":8}]}}
END
printf '{"size":1287,"checksum":463033673}' > site/record.seal
one_model 8 15 | excavate 0 --memory 1G --min-shared 1 --retries 0 --resume --clean
expect_jobs '1 5 13 14' 15

# It's refused once a name in its record has been changed.
sed -i '2s/a\.jpg/z.jpg/g' site/record.jsonl
snapshot site > before
excavate 2 --memory 1G --min-shared 1 --retries 0 --resume --clean < /dev/null
grep -q damaged err
snapshot site | cmp - before
