#!/bin/sh
# Kills a run of 1,000 photographs again and again with SIGKILL, moves its folder, and resumes it.
set -eu
demo=$(cd "$(dirname "$0")/../demo" && pwd)
"$demo/survey.sh" 100 5
sed -i -E 's/-(blurred|damaged|glare|wet)//g' photos.csv overlaps.csv

# The tool's model looks whole for a while before it is. The tool itself kills the run, at jobs whose
# numbers are multiples of 7, while others are at any point of their work.
cat > tool <<END
#!/bin/sh
"$demo/tool.sh" "\$@"
if [ \$((\${2##*/} % 7)) = 0 ]; then kill -9 \$(cat pid); exit 1; fi
sleep 0.02
: > "\$2/model/whole"
END
chmod +x tool

runs=0
: > err
mkdir site0
until sh -c 'echo $$ > pid; exec "$@" 2>> err > out' sh "$PROGRAM" photos.csv overlaps.csv \
  --tool ./tool --out "site$runs" --memory 64G --retries 0 --resume; do
  if [ "$runs" -ge 100 ] || grep excavate: err; then exit 1; fi
  mv "site$runs" "site$((runs + 1))"
  runs=$((runs + 1))
done 2> /dev/null
site=site$runs
cat out
echo "in $runs resumes"
[ "$runs" -ge 5 ]
grep -q '^Placed 1,000 of 1,000 photographs in 2 models' out
if grep 'set aside' err; then exit 1; fi

# Every model that was logged, joined or reported is whole, and none that was logged was made twice.
sed -n 's/^job \([0-9]*\): placed.*/\1/p' err > logged
sed -n 's/^job [0-9]*: joining pieces \([0-9]*\) and \([0-9]*\),.*/\1 \2/p' err > joined
for job in $(cat logged joined; tail -n +2 "$site/photographs.csv" | cut -d, -f6 | sort -u); do
  [ -f "$site/jobs/$job/model/whole" ]
done
for job in $(cat logged); do sort "$site/jobs/$job/model/placed.txt" | cksum; done | sort > sums
[ -z "$(uniq -d sums)" ]
