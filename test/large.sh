#!/bin/sh
# Pieces together 10,000 photographs, and checks the report against the models on the disk.
set -eu
demo=$(cd "$(dirname "$0")/../demo" && pwd)

"$demo/survey.sh" 500 10
"$PROGRAM" photos.csv overlaps.csv --tool "$demo/tool.sh" --out site --memory 64G > out 2> err
cat out
grep -q 'of 10,000 photographs in 3 models' out

# Every photograph is listed, and just those that the tool can't use are left out.
cut -d, -f1,2 site/photographs.csv | cmp - photos.csv
grep -E 'blurred|damaged' photos.csv > unusable
grep ',left out,' site/photographs.csv | cut -d, -f1,2 | cmp - unusable

# A photograph that's said to be placed is in that model.
for job in $(grep ',placed,' site/photographs.csv | cut -d, -f6 | sort -u); do
  grep ",placed,.*,$job\$" site/photographs.csv | cut -d, -f1 | sort > said
  test -z "$(sort "site/jobs/$job/model/placed.txt" | comm -23 said -)"
done

# No model, finished or not, has photographs of both stages.
awk -F- 'FNR == 1 { stage = $1 } $1 != stage { print FILENAME " mixes stages"; exit 1 }' \
  site/jobs/*/model/placed.txt

# A resume with the last fiftieth of each stage withdrawn, and then put back, ends where it began.
cp site/photographs.csv first.csv
sed -E 's/^(.*-49[0-9][0-9][-.][^,]*),.*/\1,/' photos.csv > fewer.csv
"$PROGRAM" fewer.csv overlaps.csv --tool "$demo/tool.sh" --out site --memory 64G --resume > out 2> err
grep -q 'set aside' err
grep -q '200  its digging stage' out
grep ',left out,' site/photographs.csv | grep -v "isn't recorded" | cut -d, -f1,2 > left-out
grep -E 'blurred|damaged' fewer.csv | grep -v ',$' | cmp - left-out
"$PROGRAM" photos.csv overlaps.csv --tool "$demo/tool.sh" --out site --memory 64G --resume > out 2> err
if grep 'set aside' err; then exit 1; fi
cut -d, -f1-4 first.csv > expected
cut -d, -f1-4 site/photographs.csv | cmp - expected

# --clean then leaves just the three models. Neither that run nor the next, which both try the damaged
# photographs again, differs from a run on a copy that keeps everything.
cp -r site plain
for _ in 1 2; do
  set -- photos.csv overlaps.csv --tool "$demo/tool.sh" --memory 64G --jobs 1 --resume
  "$PROGRAM" "$@" --out plain > expected 2> plain-err
  "$PROGRAM" "$@" --out site --clean > out 2> err
  cmp out expected
  cmp site/photographs.csv plain/photographs.csv
  [ "$(cd site && ls -d jobs/*/model | sort)" = "$(grep -o 'jobs/.*/model' out | sort)" ]
done
