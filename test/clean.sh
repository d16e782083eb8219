#!/bin/sh
# Runs the built program, $PROGRAM, with --clean, and checks just which models it removes.
set -eu
. "$(dirname "$0")/helpers.sh"

scene "--help has the option"
"$PROGRAM" --help | grep -q -- '--clean .*remove'

scene "a join's pieces are removed, and a later run's only when that has --clean"
survey a:I b:I c:I d:I e:I f:I
tool "$builds" "$joins"
one_model 6 3 | excavate 0 --memory 1G --clean
expect_jobs '1 2' 3

# Their logs and lists stay, and a resume without --clean removes nothing.
survey a:I b:I c:I d:I e:I f:I g:I
tool 'for n in 1 2; do [ ! -e "$1/../$n/model" ] || exit 3; done
for f in 1/log.txt 1/photos.txt 2/log.txt 2/photos.txt 3/bridge.txt; do [ -f "$1/../$f" ] || exit 3; done
'"$builds" "$joins"
one_model 7 5 | excavate 0 --memory 1G --resume
expect_jobs '' '3 4 5'

# Nor does a run that's refused.
snapshot site > before
excavate 2 --memory 1G --clean < /dev/null
survey b:I c:I d:I e:I f:I g:I
excavate 2 --memory 1G --resume --clean < /dev/null
snapshot site | cmp - before

# Earlier runs' models are removed too.
survey a:I b:I c:I d:I e:I f:I g:I
tool 'exit 3' 'exit 3'
one_model 7 5 | excavate 0 --memory 1G --resume --clean
expect_jobs '3 4' 5

scene "the disk doesn't fill during the run"
survey a:I b:I c:I d:I e:I f:I g:I h:I
tool "$builds" '[ "$(ls -d "$1"/../*/model | wc -l)" -le 4 ] || exit 3
'"$joins"
one_model 8 5 | excavate 0 --memory 1G --clean
expect_jobs '1 2 3 4' 5

scene "pieces that weren't joined are kept for a run with more memory"
survey a:I b:I c:I d:I e:I f:I
tool "$builds" "$joins"
excavate 0 --memory 256M --clean <<END
Placed 6 of 6 photographs in 2 models.

Model  Stage  Photographs  Folder
    1  I                4  jobs/1/model
    2  I                4  jobs/2/model

Weak link  Shared  Near   Why they aren't joined
1 and 2         2  b.jpg  the join wouldn't fit in the memory limit
END
expect_jobs '' '1 2'
tool 'exit 3' "$joins"
one_model 6 3 | excavate 0 --memory 1G --resume --clean
expect_jobs '1 2' 3

# Job 1 makes a model, and job 2 leaves one but has a bad fit.
fail_second_build() {
  survey a:I b:I x:II y:II
  tool "$builds"'
  if grep -q x.jpg "$1/photos.txt"; then exit 3; fi' "$joins"
  cat > summary <<END
Placed 2 of 4 photographs in 1 model.

Model  Stage  Photographs  Folder
    1  I                2  jobs/1/model

Left out  Reason
       2  its build failed: the tool found no good fit
END
  excavate 0 --memory 1G --clean < summary
}

scene "what a failed job left is removed"
fail_second_build
expect_jobs 2 1

scene "no link is followed, wherever it leads, and folders that aren't jobs' are left alone"
fail_second_build
for folder in outside site/jobs/notes site/jobs/0 site/jobs/002; do
  mkdir -p "$folder/model"
  echo keep > "$folder/model/file"
done
mkdir -p site/jobs/3 site/jobs/4 site/jobs/5/model/deep site/jobs/6
ln -s "$PWD/outside" site/jobs/2/model
ln -s ../1/model site/jobs/3/model
ln -s nowhere site/jobs/4/model
ln -s "$PWD/outside" site/jobs/5/model/deep/link
: > site/jobs/6/model
ln -s "$PWD/outside" site/jobs/7
ln -s 1 site/jobs/8
: > site/jobs/9
others='outside site/jobs/notes site/jobs/0 site/jobs/002 site/jobs/1'
snapshot $others > before
excavate 0 --memory 1G --resume --clean < summary
snapshot $others | cmp - before
expect_jobs '2 3 4 5 6' '0 notes 1 002'
[ "$(grep -c "^job [78]: couldn't remove its model: " err)" = 2 ]
[ "$(wc -l < err)" = 7 ]
