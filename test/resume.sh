#!/bin/sh
# Resumes runs of the built program, $PROGRAM.
set -eu
. "$(dirname "$0")/helpers.sh"

scene "one folder is taken through changes of options and of survey"

# A missing folder begins a new run.
survey a:I b:I c:I d:I e:I f:I
tool "$builds" "$joins"
excavate 0 --memory 256M --resume <<END
Placed 6 of 6 photographs in 2 models.

Model  Stage  Photographs  Folder
    1  I                4  jobs/1/model
    2  I                4  jobs/2/model

Weak link  Shared  Near   Why they aren't joined
1 and 2         2  b.jpg  the join wouldn't fit in the memory limit
END

# More memory, with the photographs in another order.
survey f:I e:I d:I c:I b:I a:I
tool 'exit 3' "$joins"
one_model 6 3 | excavate 0 --memory 1G --resume

# A new photograph.
survey g:I a:I b:I c:I d:I e:I f:I
tool "$builds" "$joins"
one_model 7 5 | excavate 0 --memory 1G --retries 0 --resume

# A corrected stage.
survey a:I b:I c:I d:I e:I f:I g:II
tool 'exit 3' 'exit 3'
excavate 0 --memory 1G --resume <<END
Placed 6 of 7 photographs in 1 model.
Ignored 2 overlaps between different stages.

Model  Stage  Photographs  Folder
    1  I                6  jobs/3/model

Left out  Reason
       1  it overlaps no other photograph of its stage
END
diff - err <<END
job 4: set aside, as g.jpg and e.jpg are now of different stages
job 5: set aside, as g.jpg and e.jpg are now of different stages
END

# The wrong survey.
survey b:I c:I d:I e:I f:I g:I
tool "$builds" "$joins"
snapshot site > before
excavate 2 --memory 1G --resume < /dev/null
grep -q a.jpg err
snapshot site | cmp - before

# The stage is put back, and renamed.
survey a:upper b:upper c:upper d:upper e:upper f:upper g:upper
tool 'exit 3' 'exit 3'
excavate 0 --memory 1G --resume <<END
Placed 7 of 7 photographs in 1 model.

Model  Stage  Photographs  Folder
    1  upper            7  jobs/5/model
END

scene "a crash is forgotten, and a bad fit is remembered"
survey a:I b:I x:II y:II
tool 'if grep -q a.jpg "$1/photos.txt"; then exit 1; fi; exit 3' "$joins"
excavate 1 --memory 1G <<END
Placed 0 of 4 photographs in 0 models.

Left out  Reason
       2  its build failed: the tool crashed
       2  its build failed: the tool found no good fit
END
tool "$builds" "$joins"
excavate 0 --memory 1G --resume <<END
Placed 2 of 4 photographs in 1 model.

Model  Stage  Photographs  Folder
    1  I                2  jobs/4/model

Left out  Reason
       2  its build failed: the tool found no good fit
END

scene "a wrapper that left placed.txt empty is mended"
survey a:I b:I c:I d:I e:I f:I
tool ': > "$1/model/placed.txt"' "$joins"
excavate 1 --memory 1G --retries 0 <<END
Placed 0 of 6 photographs in 0 models.

Left out  Reason
       6  its build failed: the tool's model was unusable
END
tool "$builds" "$joins"
one_model 6 5 | excavate 0 --memory 1G --retries 0 --resume
