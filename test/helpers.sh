# Helpers for the scripts that run the built program, $PROGRAM, on a few photographs. The tool is sh,
# which runs the files build and join.

top=$PWD

# scene TITLE begins a test of its own, in an empty folder.
scene() {
  echo "$1"
  cd "$(mktemp -d "$top/scene.XXXXXX")"
}

# survey NAME:STAGE... lists these photographs. Each overlaps the next two of the alphabet.
survey() {
  echo photo,stage > photos.csv
  echo first,second,matches > overlaps.csv
  for photo; do echo "${photo%:*}.jpg,${photo#*:}" >> photos.csv; done
  for pair in a,b,900 a,c,300 b,c,900 b,d,300 c,d,900 c,e,300 d,e,900 d,f,300 e,f,900 e,g,300 \
    f,g,900 f,h,300 g,h,900 x,y,900; do
    first=${pair%%,*} rest=${pair#*,}
    if grep -q "^$first.jpg" photos.csv && grep -q "^${rest%,*}.jpg" photos.csv; then
      echo "$first.jpg,${rest%,*}.jpg,${rest#*,}" >> overlaps.csv
    fi
  done
}

# What a tool that works does in a build and in a join.
builds='cp "$1/photos.txt" "$1/model/placed.txt"
echo mesh > "$1/model/mesh.txt"'
joins='[ -f "$1/left/mesh.txt" ] && [ -f "$1/right/mesh.txt" ] || exit 3
sort -u "$1/left/placed.txt" "$1/right/placed.txt" > "$1/model/placed.txt"
echo mesh > "$1/model/mesh.txt"'

# tool BUILD JOIN has the tool run these shell lines.
tool() { echo "$1" > build; echo "$2" > join; }

# excavate EXIT_CODE OPTIONS... expects the summary that's on its standard input.
excavate() {
  expected=$1 code=0
  shift
  "$PROGRAM" photos.csv overlaps.csv --tool sh --out site --jobs 1 --min-shared 2 --group-size 4 \
    --base-memory 64M --build-memory 1M --join-memory 32M "$@" < /dev/null > out 2> err || code=$?
  [ "$code" = "$expected" ] && diff - out || { echo "exited with $code: $(cat err)"; exit 1; }
}

# one_model PHOTOGRAPHS JOB prints the summary of a run that joined everything.
one_model() {
  printf 'Placed %s of %s photographs in 1 model.\n\nModel  Stage  Photographs  Folder\n' "$1" "$1"
  printf '    1  I      %11s  jobs/%s/model\n' "$1" "$2"
}

# expect_jobs REMOVED KEPT checks whose models the last run removed, and whose are on the disk.
expect_jobs() {
  removed=$(sed -n 's/^job \([0-9]*\): removed its model$/\1/p' err | sort -n | xargs)
  kept=$(find site/jobs -maxdepth 2 -name model | cut -d/ -f3 | sort -n | xargs)
  [ "$removed" = "$1" ] && [ "$kept" = "$2" ] || { echo "removed $removed, kept $kept"; exit 1; }
}

# snapshot FOLDER... prints the name, size and date of everything there.
snapshot() { find "$@" -printf '%p %s %T@\n' | sort; }
