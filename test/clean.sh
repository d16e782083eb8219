#!/bin/sh
# Runs the built program, $PROGRAM, with --clean.
set -eu
. "$(dirname "$0")/helpers.sh"

"$PROGRAM" --help | grep -q -- '--clean .*remove'

# A join's pieces are removed.
survey a:I b:I c:I d:I e:I f:I
tool "$builds" "$joins"
one_model 6 3 | excavate 0 --memory 1G --clean
expect_jobs '1 2' 3

# Their logs and lists stay, and a resume without --clean removes nothing.
survey a:I b:I c:I d:I e:I f:I g:I
tool 'for n in 1 2; do [ ! -e "$1/../$n/model" ] || exit 3; done
for f in 1/log.txt 1/photos.txt 2/log.txt 2/photos.txt 3/bridge.txt; do [ -f "$1/../$f" ] || exit 3; done
'"$builds" "$joins"
one_model 7 5 | excavate 0 --memory 1G --resume
expect_jobs '' '3 4 5'

# Nor does a run that's refused.
snapshot site > before
excavate 2 --memory 1G --clean < /dev/null
survey b:I c:I d:I e:I f:I g:I
excavate 2 --memory 1G --resume --clean < /dev/null
snapshot site | cmp - before

# Earlier runs' models are removed too.
survey a:I b:I c:I d:I e:I f:I g:I
tool 'exit 3' 'exit 3'
one_model 7 5 | excavate 0 --memory 1G --resume --clean
expect_jobs '3 4' 5

# After a correction, the pieces have to be made again, and the model that's set aside is kept.
survey a:I b:I c:I d:I e:I f:I g:
tool "$builds" "$joins"
excavate 0 --memory 1G --resume --clean <<END
Placed 6 of 7 photographs in 1 model.

Model  Stage  Photographs  Folder
    1  I                6  jobs/8/model

Left out  Reason
       1  its digging stage isn't recorded
END
expect_jobs '6 7' '5 8'

# The disk doesn't fill during the run.
rm -r site
survey a:I b:I c:I d:I e:I f:I g:I h:I
tool "$builds" '[ "$(ls -d "$1"/../*/model | wc -l)" -le 4 ] || exit 3
'"$joins"
one_model 8 5 | excavate 0 --memory 1G --clean
expect_jobs '1 2 3 4' 5

# Pieces that weren't joined are kept for a run with more memory.
rm -r site
survey a:I b:I c:I d:I e:I f:I
tool "$builds" "$joins"
excavate 0 --memory 256M --clean <<END
Placed 6 of 6 photographs in 2 models.

Model  Stage  Photographs  Folder
    1  I                4  jobs/1/model
    2  I                4  jobs/2/model

Weak link  Shared  Near   Why they aren't joined
1 and 2         2  b.jpg  the join wouldn't fit in the memory limit
END
expect_jobs '' '1 2'
tool 'exit 3' "$joins"
one_model 6 3 | excavate 0 --memory 1G --resume --clean
expect_jobs '1 2' 3

# What a failed job left is removed.
rm -r site
survey a:I b:I x:II y:II
tool "$builds"'
if grep -q x.jpg "$1/photos.txt"; then exit 3; fi' "$joins"
cat > summary <<END
Placed 2 of 4 photographs in 1 model.

Model  Stage  Photographs  Folder
    1  I                2  jobs/1/model

Left out  Reason
       2  its build failed: the tool found no good fit
END
excavate 0 --memory 1G --clean < summary
expect_jobs 2 1

# No link is followed, wherever it leads, and folders that aren't jobs' are left alone.
for folder in outside site/jobs/notes site/jobs/0 site/jobs/002; do
  mkdir -p "$folder/model"
  echo keep > "$folder/model/file"
done
mkdir -p site/jobs/3 site/jobs/4 site/jobs/5/model/deep site/jobs/6
ln -s "$PWD/outside" site/jobs/2/model
ln -s ../1/model site/jobs/3/model
ln -s nowhere site/jobs/4/model
ln -s "$PWD/outside" site/jobs/5/model/deep/link
: > site/jobs/6/model
ln -s "$PWD/outside" site/jobs/7
ln -s 1 site/jobs/8
: > site/jobs/9
others='outside site/jobs/notes site/jobs/0 site/jobs/002 site/jobs/1'
snapshot $others > before
excavate 0 --memory 1G --resume --clean < summary
snapshot $others | cmp - before
expect_jobs '2 3 4 5 6' '0 notes 1 002'
[ "$(grep -c "^job [78]: couldn't remove its model: " err)" = 2 ] && [ "$(wc -l < err)" = 7 ]

# A slip in the stages costs no model, and putting them back costs no job.
rm -r site
survey a:I b:I c:I d:I e:I f:I
tool "$builds" "$joins"
one_model 6 3 | excavate 0 --memory 1G
survey a: b: c: d: e: f:
tool 'exit 3' 'exit 3'
excavate 1 --memory 1G --resume --clean <<END
Placed 0 of 6 photographs in 0 models.

Left out  Reason
       6  its digging stage isn't recorded
END
expect_jobs '' '1 2 3'
for job in 1 2 3; do grep -qx "job $job: kept its set-aside model" err; done
survey a:I b:I c:I d:I e:I f:I
one_model 6 3 | excavate 0 --memory 1G --resume --clean
expect_jobs '1 2' 3

# A model whose mesh is cut short or missing isn't reported, and is made again from its pieces.
for harm in 'truncate -s 0' rm; do
  rm -r site
  tool "$builds" "$joins"
  one_model 6 3 | excavate 0 --memory 1G
  $harm site/jobs/3/model/mesh.txt
  tool 'exit 3' "$joins"
  one_model 6 4 | excavate 0 --memory 1G --resume --clean
  grep -q '^job 3: set aside, .*mesh.txt' err
  expect_jobs '1 2' '3 4'
done

# Job 2's piece links the other two, but its joins crash, so it's removed. A resume builds there again.
rm -r site
survey a:I b:I c:I d:I e:I f:I g:I h:I
tool 'if grep -q c.jpg "$1/photos.txt" && grep -q f.jpg "$1/photos.txt"; then skip="[cf].jpg"; else skip=none; fi
grep -v "$skip" "$1/photos.txt" > "$1/model/placed.txt"
echo mesh > "$1/model/mesh.txt"' 'exit 1'
excavate 0 --memory 1G --min-shared 1 --retries 0 --clean <<END
Placed 8 of 8 photographs in 2 models.

Model  Stage  Photographs  Folder
    1  I                4  jobs/1/model
    2  I                4  jobs/5/model

Weak link  Shared  Near   Why they aren't joined
1 and 2         0  d.jpg  they share too few placed photographs
END
expect_jobs '2 3 4 6 7' '1 5'
tool "$builds" "$joins"
one_model 8 10 | excavate 0 --memory 1G --min-shared 1 --retries 0 --resume --clean
one_model 8 10 | excavate 0 --memory 1G --min-shared 1 --retries 0 --resume --clean
[ ! -s err ]

# The same in a row of 99, with the usual options, where the first build can't place five.
rm -r site
awk 'BEGIN { print "photo,stage" > "photos.csv"; print "first,second,matches" > "overlaps.csv"
  for (i = 1; i <= 99; i++) { printf "p%02d.jpg,I\n", i > "photos.csv"
    for (d = 1; d <= 8 && i + d <= 99; d++)
      printf "p%02d.jpg,p%02d.jpg,%d\n", i, i + d, 900 / d > "overlaps.csv" } }'
builds='if grep -q p01 "$1/photos.txt"; then skip="p3[3-7]"; else skip=none; fi
grep -v "$skip" "$1/photos.txt" > "$1/model/placed.txt"
echo mesh > "$1/model/mesh.txt"'
set -- photos.csv overlaps.csv --tool sh --out site --memory 8G --jobs 1 --clean
tool "$builds" 'exit 1'
"$PROGRAM" "$@" > out 2> err
grep -q '^job 2: removed its model' err
tool "$builds" "$joins"
"$PROGRAM" "$@" --resume > out 2> err
grep -q '^Placed 99 of 99 photographs in 1 model' out
