#!/bin/sh
# Pieces together 2,000 photographs with a tool that goes wrong in about half of its runs, and then
# checks the rules against what the tool saw and what's on the disk.
set -eu
demo=$(cd "$(dirname "$0")/../demo" && pwd)
"$demo/survey.sh" 100 10

# How a job goes depends on its number. Each notes its allowance as it begins and ends.
cat > tool <<END
#!/bin/sh
echo "1 \$3" >> "$PWD/allowances"
trap 'echo "-1 -\$3" >> "$PWD/allowances"' EXIT
"$demo/tool.sh" "\$@" || exit
cd "\$2"
case \$((\${2##*/} * \${2##*/} % 9973 % 12)) in
  0) rm -rf left right/placed.txt; exit 3 ;;
  1) exit 3 ;;
  2) exit 1 ;;
  3) sed '3d; 7d' model/placed.txt > fewer; mv fewer model/placed.txt ;;
  4) printf 'upper-0000.jpg\nlower-0000.jpg\n' >> model/placed.txt ;;
  5) rm model/placed.txt; exit ;;
esac
cp model/placed.txt answer.txt
END
chmod +x tool

"$PROGRAM" photos.csv overlaps.csv --tool ./tool --out site --memory 7G --jobs 5 --min-shared 3 \
  > out 2> err
head -n 1 out
echo "in $(ls site/jobs | wc -l) jobs"

# The run ends by itself, in a reasonable number of jobs, having met each kind of trouble.
if grep 'stopped before' out; then exit 1; fi
[ "$(ls site/jobs | wc -l)" -le 4000 ]
for trouble in 'no good fit' crashed unusable 'lost photographs'; do grep -q "$trouble" err; done

# Every photograph is listed once. One that's left out has the reason that its job gave.
cut -d, -f1,2 site/photographs.csv | cmp - photos.csv
grep ',left out,' site/photographs.csv > left-out
while IFS=, read -r photo _ _ _ reason job; do
  grep -qFx "$photo" "site/jobs/$job/photos.txt"
  case $reason in
    "the tool couldn't place it") grep -q "^job $job: placed" err ;;
    *) grep -qFx "job $job: ${reason#its build failed: }" err ;;
  esac
done < left-out

# The tool's runs never have more than --jobs and --memory allow.
awk '{ jobs += $1; memory += $2 } jobs > 5 || memory > 7 * 2 ^ 30 { exit 1 }' allowances

# Each accepted model is as the tool left it, has one stage, and stays placed.
grep ',placed,' site/photographs.csv | cut -d, -f1 > placed
for job in $(sed -n 's/^job \([0-9]*\): placed.*/\1/p' err); do
  cmp "site/jobs/$job/answer.txt" "site/jobs/$job/model/placed.txt"
  [ "$(cut -d- -f1 "site/jobs/$job/answer.txt" | sort -u | wc -l)" = 1 ]
  cat "site/jobs/$job/answer.txt"
done > accepted
sort -u accepted > expected
sort placed | cmp - expected

# Each join's pieces have both placed the three photographs of its bridge.
sed -n 's/^job \([0-9]*\): joining pieces \([0-9]*\) and \([0-9]*\),.*/\1 \2 \3/p' err > joins
[ -s joins ]
while read -r job left right; do
  for piece in "$left" "$right"; do
    [ "$(grep -Fxf "site/jobs/$job/bridge.txt" "site/jobs/$piece/answer.txt" | sort -u | wc -l)" = 3 ]
  done
done < joins
