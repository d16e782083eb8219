#!/bin/sh
# Runs the built program, $PROGRAM, on a few photographs, with one thing going wrong in each scene.
set -eu
. "$(dirname "$0")/helpers.sh"

scene "after a bad fit, another bridge is tried"
survey a:I b:I c:I d:I e:I f:I
tool "$builds" 'if grep -q c.jpg "$1/bridge.txt"; then exit 3; fi
'"$joins"
one_model 6 4 | excavate 0 --memory 1G --min-shared 1
grep -qx 'job 3: the tool found no good fit' err

scene "a join that loses photographs leaves a weak link"
survey a:I b:I c:I d:I e:I f:I
tool "$builds" 'cp "$1/left/placed.txt" "$1/model/placed.txt"'
excavate 0 --memory 1G --retries 0 <<END
Placed 6 of 6 photographs in 2 models.

Model  Stage  Photographs  Folder
    1  I                4  jobs/1/model
    2  I                4  jobs/2/model

Weak link  Shared  Near   Why they aren't joined
1 and 2         2  b.jpg  1 join failed, and in job 3 the joined model lost photographs
END

scene "a photograph that wasn't placed is tried in another group"
survey a:I b:I c:I d:I
tool 'if grep -q a.jpg "$1/photos.txt"; then skip=d.jpg; else skip=none; fi
grep -v $skip "$1/photos.txt" > "$1/model/placed.txt"
echo mesh > "$1/model/mesh.txt"' "$joins"
one_model 4 3 | excavate 0 --memory 1G --retries 1

scene "a job that crashes is run again with all of the memory"
survey a:I b:I
tool '[ "$2" = 1073741824 ] || exit 1
'"$builds" "$joins"
one_model 2 2 | excavate 0 --memory 1G --retries 0
grep -qx 'job 1: the tool crashed' err

scene "a job that runs out of time isn't run again"
survey a:I b:I
tool 'exec sleep 8' "$joins"
excavate 1 --memory 1G --retries 0 --timeout 1s <<END
Placed 0 of 2 photographs in 0 models.

Left out  Reason
       2  its build failed: the tool ran out of time
END
grep -qx 'job 1: the tool ran out of time' err

scene "a photograph that's listed twice is refused"
survey a:I b:I a:II
excavate 2 --memory 1G < /dev/null
grep -q 'a.jpg is listed twice' err
