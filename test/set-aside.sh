#!/bin/sh
# Resumes runs of the built program, $PROGRAM, after a change that sets a model aside.
set -eu
. "$(dirname "$0")/helpers.sh"

scene "after a correction, removed pieces are made again, and the model that's set aside is kept"
survey a:I b:I c:I d:I e:I f:I
tool "$builds" "$joins"
one_model 6 3 | excavate 0 --memory 1G --clean
survey a:I b:I c:I d:I e:I f:I g:I
one_model 7 5 | excavate 0 --memory 1G --resume --clean
survey a:I b:I c:I d:I e:I f:I g:
excavate 0 --memory 1G --resume --clean <<END
Placed 6 of 7 photographs in 1 model.

Model  Stage  Photographs  Folder
    1  I                6  jobs/8/model

Left out  Reason
       1  its digging stage isn't recorded
END
expect_jobs '6 7' '5 8'

scene "a slip in the stages costs no model, and putting them back costs no job"
survey a:I b:I c:I d:I e:I f:I
tool "$builds" "$joins"
one_model 6 3 | excavate 0 --memory 1G
survey a: b: c: d: e: f:
tool 'exit 3' 'exit 3'
excavate 1 --memory 1G --resume --clean <<END
Placed 0 of 6 photographs in 0 models.

Left out  Reason
       6  its digging stage isn't recorded
END
expect_jobs '' '1 2 3'
for job in 1 2 3; do grep -qx "job $job: kept its set-aside model" err; done
survey a:I b:I c:I d:I e:I f:I
one_model 6 3 | excavate 0 --memory 1G --resume --clean
expect_jobs '1 2' 3

for harm in 'truncate -s 0' rm; do
  scene "after $harm on its mesh, a model isn't reported, and is made again from its pieces"
  survey a:I b:I c:I d:I e:I f:I
  tool "$builds" "$joins"
  one_model 6 3 | excavate 0 --memory 1G
  $harm site/jobs/3/model/mesh.txt
  tool 'exit 3' "$joins"
  one_model 6 4 | excavate 0 --memory 1G --resume --clean
  grep -q '^job 3: set aside, .*mesh.txt' err
  expect_jobs '1 2' '3 4'
done

scene "a model's files are found again whatever their names, and a link doesn't stand in for one"
survey a:I b:I
odd=$(printf 'deep/\377"\n北')
tool "$builds"'
mkdir "$1/model/deep"; echo mesh > "$1/model/$(printf "deep/\377\"\n北")"' "$joins"
one_model 2 1 | excavate 0 --memory 1G
one_model 2 1 | excavate 0 --memory 1G --resume
mv "site/jobs/1/model/$odd" site/jobs/1/model/deep/other
ln -s other "site/jobs/1/model/$odd"
one_model 2 2 | excavate 0 --memory 1G --resume
grep -q '^job 1: set aside, as its deep/.*北 is missing, or has changed size$' err
