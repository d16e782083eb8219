#!/bin/sh
# Runs the built program, $PROGRAM, with real processes, signals and memory limits.
set -eu
demo=$(cd "$(dirname "$0")/../demo" && pwd)

expect_text() {
  grep -qE -- "$2" "$1" || { echo "expected '$2' in $1, but got: $(cat "$1")"; exit 1; }
}

# Writes a tool that runs these shell lines before it does the demo tool's work.
write_tool() {
  printf '#!/bin/sh\nset -e\n%s\nexec "%s/tool.sh" "$@"\n' "$1" "$demo" > tool
  chmod +x tool
}

# excavate EXIT_CODE OPTIONS...
excavate() {
  expected=$1
  shift
  rm -rf site
  code=0
  "$PROGRAM" photos.csv overlaps.csv --tool ./tool --out site "$@" > out 2> err || code=$?
  [ "$code" = "$expected" ] || { echo "expected exit code $expected, got $code: $(cat err)"; exit 1; }
}

# The example in README.md prints exactly what's shown there, with the options that it gives.
"$demo/survey.sh"
write_tool ''
readme=$demo/../README.md
excavate 0 $(sed -n 's/^    \.\/main photos.csv overlaps.csv --tool [^ ]* --out site //p' "$readme")
sed -n '/^    Placed /,/^[^ ]/p' "$readme" | sed '$d' | sed '$d; s/^    //' | diff - out

# It places as much with several jobs at once.
excavate 0 --memory 8G
expect_text out '^Placed 394 of 400 photographs in 3 models'
expect_text out '^2 and 3 .* they share too few placed photographs'
cmp out site/report.txt

# From here on there are 15 photographs in each of two stages.
"$demo/survey.sh" 3 5
small='--group-size 8 --min-shared 2 --base-memory 64M --build-memory 1M --join-memory 1M'

# The system refuses a job more than its allowance, and the job gets all of the memory next time.
write_tool 'dd if=/dev/zero of=/dev/null bs=150M count=1'
excavate 0 --memory 512M $small
expect_text err 'job 1: the tool crashed'
expect_text out '^Placed 30 of 30'
excavate 1 --memory 128M $small
expect_text out '30  its build failed: the tool crashed'

# A join that writes over its inputs changes no piece.
write_tool 'if [ "$1" = join ]; then : > "$2/left/placed.txt"; rm -r "$2/right"; exit 3; fi'
excavate 0 --memory 512M $small
expect_text out 'failed, and in job [0-9]+ the tool found no good fit'
for list in site/jobs/*/photos.txt; do cmp "$list" "${list%photos.txt}model/placed.txt"; done

# A model with a link in it is refused.
write_tool 'ln -s ../photos.txt "$2/model/link"'
excavate 1 --memory 512M $small
expect_text out "30  its build failed: the tool's model was unusable"

# A placed.txt that's too large for any memory only fails its own job. This one takes no disk space.
write_tool 'case $2 in */1) truncate -s 200G "$2/model/placed.txt"; exit ;; esac'
excavate 0 --memory 512M $small
expect_text err "job 1: the tool's model was unusable"
expect_text out '^Placed 30 of 30'

# A job that leaves a process running may not have finished its model, so it's run again.
write_tool 'case $2 in */1) sleep 60 & ;; esac'
excavate 0 --memory 512M $small
expect_text err 'job 1: the tool crashed'
expect_text out '^Placed 30 of 30'

# A tool that can't be started isn't blamed on the photographs.
printf 'not a program' > tool
excavate 1 --memory 512M $small
expect_text out '30  the run stopped before it was built'

# SIGTERM stops what the tool has started too, and leaves a report.
write_tool 'sleep 60 & echo $! > pid.new; mv pid.new pid; wait'
rm -rf site
"$PROGRAM" photos.csv overlaps.csv --tool ./tool --out site --memory 512M --jobs 1 $small > out 2> err &
run=$!
for _ in $(seq 300); do [ -f pid ] || sleep 0.1; done
kill "$run"
code=0
wait "$run" || code=$?
[ "$code" = 143 ] || { echo "expected to end by SIGTERM, but got $code"; exit 1; }
if kill -0 "$(cat pid)" 2> /dev/null; then echo "the tool's child is still running"; exit 1; fi
expect_text site/report.txt '^The run was stopped'
