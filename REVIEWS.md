# Reviews

## 2027-01-09, after `--clean`
One bug was found. All of this was tried on the built program:
- 1,500 random sites, each run three times in a plain folder and in a cleaned one, with bad fits,
  crashed joins, and changes of `--memory`, `--retries` and `--min-shared`. Every reported model was
  whole, and a cleaned folder never kept any other.
- Forty kills and signals in one cleaning run, two runs on one folder, a record that can't grow, closed
  and full outputs, and links in the place of `--out`, jobs/ and a model.
- Models with names that aren't UTF-8, deep folders, a pipe or a 2 GB file, and jobs that delete their
  own folders. Malformed, empty and Japanese CSV files, and the largest values of the options.
- 20,000 photographs, which took 20 s with the demo's tool, and 54 s when every join failed.

### Bug: after joins time out or crash, `--clean` removes the piece that links two models, and a resume doesn't make it again
The trench is a row of 99 photographs. The first build can't place five of its photographs, no job has
a bad fit, and a join takes 2 s. The first run's `--timeout` is too short, so it's resumed without one.

    awk 'BEGIN { print "photo,stage" > "photos.csv"; print "first,second,matches" > "overlaps.csv"
      for (i = 1; i <= 99; i++) { printf "p%02d.jpg,I\n", i > "photos.csv"
        for (d = 1; d <= 8 && i + d <= 99; d++)
          printf "p%02d.jpg,p%02d.jpg,%d\n", i, i + d, 900 / d > "overlaps.csv" } }'
    cat > build <<'END'
    if grep -q p01 "$1/photos.txt"; then skip='p3[3-7]'; else skip=none; fi
    grep -v "$skip" "$1/photos.txt" > "$1/model/placed.txt"
    END
    echo 'sleep 2; sort -u "$1"/left/placed.txt "$1"/right/placed.txt > "$1/model/placed.txt"' > join
    run() { ./main photos.csv overlaps.csv --tool sh --out site --memory 8G --jobs 1 --clean "$@"; }
    run --timeout 1s
    run --resume

**The right answer** is `Placed 99 of 99 photographs in 1 model.` The same two commands give that without
`--clean`, and so does one cleaning run with no timeout. The ticket says that the report is the same with
`--clean` as without it, and README.md that a resume forgets a job that timed out. Its only warning about
resuming a cleaned folder is for corrected stages.

**What it did.** The first run removed job 2's model (p33 to p72), whose joins had only timed out. The
resume built nothing, exited with 0, and gave no sign that a piece was missing:

    Placed 99 of 99 photographs in 2 models.
    ...
    1 and 2         0  p52.jpg  they share too few placed photographs

Resuming again doesn't help, even with `--memory 64G --retries 255` and no `--clean`. It took those and
another `--group-size` to get one model. `--jobs 4` does the same, and so do joins that crash. Of the random
sites whose first run had crashed joins, 26 ended with more models when cleaned, and 4 with fewer. Six
ended with more after `--min-shared` was lowered. NOTES.md's rule for a removed piece describes this
behavior, but not that it can leave a trench in two.

### For the owner to decide
README.md or NOTES.md allows each of these. Each was seen on the demo's trench, and could hurt a user.
- **Should `--resume --clean` remove models that this very run has set aside?** With the stage column
  blank, it removed all 90 models and then said that none could be built. With one stage mistyped, it
  removed the largest model. It asks nothing first.
- **Should a resume look at more than placed.txt?** With the largest model's mesh.txt deleted, as by a
  copy that was cut short, `--resume --clean` reported that model as usual. It also removed the pieces that
  it could have been joined from again. The ticket says that every reported model is whole.
- **Should a link in an earlier model stop the run?** If someone adds one, say to the photographs for a
  viewer, each resume that would join that model stops there. The message does name the link.
- **Should `--resume --clean` work on a full disk?** When the record can't grow, the run stops and removes
  nothing, though that's when the room is needed. This was tried with a limit on the size of files.
- **May report.txt name a model that's gone?** It does after a resumed `--clean` run is killed, until the
  next run ends.
- **Should `--clean` remove a killed join's left/ and right/?** Forty stops left five jobs with such
  copies, which can be as large as the models.

## 2027-01-09, again: planning, and the tool's process
One new bug was found. The code hasn't changed since the review above, so its bug is still open. This
one left `--clean` alone, and tried the following on the built program:
- A pretend tool that knows where each photograph was taken, and places only those that really overlap.
  It was given faint and false overlaps, blurred and damaged photographs, and pieces that fit nothing.
- 1,000 random sites and options with that tool, many of them resumed after stops, crashes, added
  photographs or corrected stages. The models' sizes, the shared counts and photographs.csv always matched
  the disk. With a sound tool, 599 of 600 ended as one model, and NOTES.md allows the other.
- `nohup`, a pause longer than `--timeout`, `kill -9` during a job, a tool that reads its input, and
  placed.txt with CRLF, a byte-order mark or trailing spaces (which makes the model unusable).
- Ragged rows, repeated columns, Shift JIS, and the program's own photographs.csv as its input.
- 2,000 stages (8 s), `--jobs 500`, and planning the groups for 2 million overlaps (1 s).

### Bug: a few chance matches split a sound trench, leave good photographs out, and multiply the jobs
Soil and stones look alike, so a matcher lists some distant pairs with a match or two. Here a row of
1,000 photographs has 7,964 true overlaps of 112 to 900 matches, and 50 chance ones of **1 match**. The
tool places the longest run of photographs that really overlap. No job fails.

    awk 'BEGIN { print "photo,stage" > "photos.csv"; print "first,second,matches" > "overlaps.csv"
      for (i = 1; i <= 1000; i++) { print i ".jpg,I" > "photos.csv"
        for (d = 1; d <= 8 && i + d <= 1000; d++) print i ".jpg," i + d ".jpg," int(900 / d) > "overlaps.csv"
        if (i % 20 == 0) print i ".jpg," i * i % 1009 % 1000 + 1 ".jpg,1" > "overlaps.csv" } }'
    cat > build <<'END'
    sort -n "$1/photos.txt" | awk '{ if ($0 - last > 8) n = 0; run[++n] = $0; last = $0 + 0
      if (n > most) { most = n; for (i = 1; i <= n; i++) best[i] = run[i] } }
      END { for (i = 1; i <= most; i++) print best[i] }' > "$1/model/placed.txt"
    END
    echo 'sort -u "$1"/left/placed.txt "$1"/right/placed.txt > "$1/model/placed.txt"' > join
    ./main photos.csv overlaps.csv --tool sh --out site --memory 8G --jobs 1

**The right answer** is `Placed 1,000 of 1,000 photographs in 1 model.`, in about 61 jobs, as it is without
those 50 rows. SPEC.md has the command divide the photographs by their overlaps and report the largest
models. The file says which overlaps are strong, and nothing tells a user to remove the faint ones.

**What it did.** It exited with 0 each time.

| Rows of 1 match | Placed | Models | Builds | Joins |
|-|-|-|-|-|
| none | 1,000 | 1 | 31 | 30 |
| 50, as above | 1,000 | 3 | 92 | 68 |
| 500, with `i % 2` | 997 | 4 | 312 | 282 |
| 1,000, with `i % 1` | 1,000 | 4 | 447 | 409 |

- With 50, one model ends at 312.jpg and the next begins at 313.jpg. Those two have 900 matches, but no job
  was ever given both. The report says only that the models "share too few placed photographs".
- It also lists a weak link near 4.jpg, between models that are 200 photographs apart.
- With 500, it says of 996.jpg, 998.jpg and 1000.jpg that "the tool couldn't place it". The last try of
  1000.jpg was with 699.jpg to 706.jpg, with which it has 1 match in all.
- With 50, a plain resume changes nothing, one with `--retries 10` gives 2 models, and one with
  `--retries 255` gives 1. `--jobs 4` also gives 3.

It happens on grids too, with random chance pairs of up to 15 matches. Of eight trenches of 3,000
photographs where about 1% of the rows were such pairs, five ended in 2 to 4 models. Another, with three
such pairs to a photograph, took 3,604 builds in place of 97. With a real tool, each of those is a long job.

### For the owner to decide
NOTES.md allows each of these. Each was seen, and could hurt a user.
- **Should an empty placed.txt be remembered as a bad fit?** A broken wrapper that exits with 0 can leave
  one. On 99 photographs it used up every retry, and once it was mended, `--resume` ran no job and still
  said "the tool found no good fit". Joins do the same, as "lost photographs". `--retries 10` got past both.
- **Should two sound models go untried because of their bad neighbors?** When 30% of builds made a piece
  that fits nothing, models of 2,584 and 239 photographs shared 35 and would have fitted. The report said
  "both have failed too many other joins". It wasn't seen at 20% with the default options.
- **Should the log say when a job is failed for a process that it left running?** A build that succeeded,
  but left a helper in the background, was only logged as "the tool crashed", and its log.txt was empty.
  A wrapper that always does so gets no model. README.md's section on the tool doesn't give this rule.
