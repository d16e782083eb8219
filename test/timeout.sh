#!/bin/sh
# Runs the built program, $PROGRAM, with --timeout and real tools that hang.
set -eu
demo=$(cd "$(dirname "$0")/../demo" && pwd)

refuse() {
  echo "$case: $1"
  cat err
  exit 1
}

# hang CASE JOB LINES
#
# In a folder named CASE, pieces together 12 photographs, one job at a time. Jobs 1 and 2 are builds
# and job 3 is their join. The tool does its work, and then in job number JOB it runs the shell
# LINES, which note in `pids` what has to be gone before the next job is given their memory.
hang() {
  case=$1
  mkdir "$case"
  cd "$case"
  "$demo/survey.sh" 12 1
  grep -v lower photos.csv | sed 's/-glare//' > photos
  grep -v lower overlaps.csv | sed 's/-glare//g' > overlaps
  : > pids
  cat > tool <<END
#!/bin/sh
for pid in \$(cat pids); do if kill -0 "\$pid"; then : > survived; fi; done
cat pids >> checked; : > pids
"$demo/tool.sh" "\$@"
case \$2 in */$2) echo \$\$ >> pids; $3 ;; esac
END
  chmod +x tool

  began=$(date +%s)
  "$PROGRAM" photos overlaps --tool ./tool --out site --memory 8G --jobs 1 --group-size 8 \
    --min-shared 2 --timeout 3s > out 2> err || refuse "it exited with $?"
  took=$(($(date +%s) - began))

  [ "$took" -ge 3 ] && [ "$took" -lt 45 ] || refuse "it took $took s"
  [ -s checked ] && [ ! -e survived ] || refuse "a process outlived its job"
  grep -q "job $2: the tool ran out of time" err || refuse "job $2 wasn't stopped by the time limit"
  if grep -qE 'crashed|with 8.0 GiB' err; then refuse "it was run again as if it had crashed"; fi
  if grep -q "jobs/$2/model" out; then refuse "the stopped job's model was reported"; fi
  grep -q '^Placed 12 of 12 photographs in 1 model' out || refuse "the run didn't recover"
  for list in site/jobs/*/photos.txt; do cmp "$list" "${list%photos.txt}model/placed.txt"; done
}

child='sleep 60 & echo $! >> pids; wait'
runs=
hang build 1 "$child" & runs="$runs $!"
hang join 3 ": > \$2/left/placed.txt; $child" & runs="$runs $!"
hang ignores-sigterm 1 "trap '' TERM; $child" & runs="$runs $!"
hang exits-0-on-sigterm 1 "trap 'exit 0' TERM; $child" & runs="$runs $!"
hang stops-itself 1 'kill -STOP $$' & runs="$runs $!"
hang child-in-new-session 1 "setsid $child" & runs="$runs $!"

code=0
for run in $runs; do wait "$run" || code=1; done
exit "$code"
