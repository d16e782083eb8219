# Reviews

## 2027-01-09, after `--clean`
One bug was found. All of this was tried on the built program:
- 1,500 random sites, each run three times in a plain folder and in a cleaned one, with bad fits,
  crashed joins, and changes of `--memory`, `--retries` and `--min-shared`. Every reported model was
  whole, and a cleaned folder never kept any other.
- Forty kills and signals in one cleaning run, two runs on one folder, a record that can't grow, closed
  and full outputs, and links in the place of `--out`, jobs/ and a model.
- Models with names that aren't UTF-8, deep folders, a pipe or a 2 GB file, and jobs that delete their
  own folders. Malformed, empty and Japanese CSV files, and the largest values of the options.
- 20,000 photographs, which took 20 s with the demo's tool, and 54 s when every join failed.

### Bug: after joins time out or crash, `--clean` removes the piece that links two models, and a resume doesn't make it again
The trench is a row of 99 photographs. The first build can't place five of its photographs, no job has
a bad fit, and a join takes 2 s. The first run's `--timeout` is too short, so it's resumed without one.

    awk 'BEGIN { print "photo,stage" > "photos.csv"; print "first,second,matches" > "overlaps.csv"
      for (i = 1; i <= 99; i++) { printf "p%02d.jpg,I\n", i > "photos.csv"
        for (d = 1; d <= 8 && i + d <= 99; d++)
          printf "p%02d.jpg,p%02d.jpg,%d\n", i, i + d, 900 / d > "overlaps.csv" } }'
    cat > build <<'END'
    if grep -q p01 "$1/photos.txt"; then skip='p3[3-7]'; else skip=none; fi
    grep -v "$skip" "$1/photos.txt" > "$1/model/placed.txt"
    END
    echo 'sleep 2; sort -u "$1"/left/placed.txt "$1"/right/placed.txt > "$1/model/placed.txt"' > join
    run() { ./main photos.csv overlaps.csv --tool sh --out site --memory 8G --jobs 1 --clean "$@"; }
    run --timeout 1s
    run --resume

**The right answer** is `Placed 99 of 99 photographs in 1 model.` The same two commands give that without
`--clean`, and so does one cleaning run with no timeout. The ticket says that the report is the same with
`--clean` as without it, and README.md that a resume forgets a job that timed out. Its only warning about
resuming a cleaned folder is for corrected stages.

**What it did.** The first run removed job 2's model (p33 to p72), whose joins had only timed out. The
resume built nothing, exited with 0, and gave no sign that a piece was missing:

    Placed 99 of 99 photographs in 2 models.
    ...
    1 and 2         0  p52.jpg  they share too few placed photographs

Resuming again doesn't help, even with `--memory 64G --retries 255` and no `--clean`. It took those and
another `--group-size` to get one model. `--jobs 4` does the same, and so do joins that crash. Of the random
sites whose first run had crashed joins, 26 ended with more models when cleaned, and 4 with fewer. Six
ended with more after `--min-shared` was lowered. NOTES.md's rule for a removed piece describes this
behavior, but not that it can leave a trench in two.

### For the owner to decide
README.md or NOTES.md allows each of these. Each was seen on the demo's trench, and could hurt a user.
- **Should `--resume --clean` remove models that this very run has set aside?** With the stage column
  blank, it removed all 90 models and then said that none could be built. With one stage mistyped, it
  removed the largest model. It asks nothing first.
- **Should a resume look at more than placed.txt?** With the largest model's mesh.txt deleted, as by a
  copy that was cut short, `--resume --clean` reported that model as usual. It also removed the pieces that
  it could have been joined from again. The ticket says that every reported model is whole.
- **Should a link in an earlier model stop the run?** If someone adds one, say to the photographs for a
  viewer, each resume that would join that model stops there. The message does name the link.
- **Should `--resume --clean` work on a full disk?** When the record can't grow, the run stops and removes
  nothing, though that's when the room is needed. This was tried with a limit on the size of files.
- **May report.txt name a model that's gone?** It does after a resumed `--clean` run is killed, until the
  next run ends.
- **Should `--clean` remove a killed join's left/ and right/?** Forty stops left five jobs with such
  copies, which can be as large as the models.
