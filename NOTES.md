# Notes
These are the rules that must always hold, and the others that neither SPEC.md nor README.md gives.

## Rules that must always hold
1. Pictures from different digging stages never enter the same model. Once the survey has been
   corrected, no model that mixes stages by the new one is joined or reported.
2. Two pieces are joined only when they share enough successfully placed photographs.
3. A failed join leaves both pieces intact, and a photograph that was placed stays placed, unless a
   resume sets its model aside.
4. Every photograph is listed once, as placed or as left out with a true reason.
5. The jobs that run at once are never given more memory than the limit.
6. The run ends however often the tool fails, as long as each job ends or `--timeout` is set.
7. However often a run is stopped and resumed, no sound model whose result was logged is lost or made
   again, and putting a wrong stage back restores every model that it set aside. A model that `--clean`
   has begun to remove is never sound again, so a correction that needs it has its photographs rebuilt.
8. No half-made model is ever used, and every model that a run reports is whole on the disk when that
   run ends.
9. No model is removed without `--clean`, and cleaning removes nothing outside the jobs' own folders.
10. Ignoring overlaps never cuts off a photograph or an area.

## Other rules
Input
- Spaces around a cell and extra columns are ignored. That includes full-width and no-break spaces
  around a name or a stage, and a stage of nothing else is no stage. Stages are otherwise compared
  exactly.
- A photograph with no stage, or with no overlap within its stage, is left out and never built.
- A photograph that's listed twice, a name with a control character, or an overlap with an unlisted
  photograph stops the run before it begins.
- A pair that's listed twice counts with its higher number. An overlap of 0 matches, or of a
  photograph with itself, is ignored.

Builds and joins
- Groups are smaller than `--group-size` if the memory limit needs that. A limit that doesn't allow
  twice `--min-shared` photographs is refused.
- Neighboring groups share twice `--min-shared` photographs, or half a group if that's fewer.
- A bridge is exactly `--min-shared` photographs. One that was in a failed bridge isn't used between
  those pieces again, even after they've grown.
- The smallest join goes first, and a piece is in one join at a time. While builds are waiting, a piece
  isn't joined to one that's less than half its size.
- Two pieces aren't joined if one has all of the other's photographs, or if they're from earlier runs
  and a third has all of theirs.
- A join that wouldn't fit in the memory limit isn't tried, and is reported as a weak link.
- A job that crashes is run once more, alone, with all of the memory. There's no time limit unless
  `--timeout` gives one, and a job that reaches it isn't run again.
- A model is unusable if it has a link or a file that can't be read, has no placed.txt, or lists a
  photograph that its job wasn't given.
- A join that drops a photograph that one of its pieces had placed has failed, and is remembered like a
  bad fit.
- Nothing that a job does to its own folder stops the run. If a join's copies can't be removed, that's
  logged, and they stay on the disk.

Retries, where N is `--retries`
- Two pieces are tried by at most N + 1 bridges, and not at all once each has failed 2(N + 1) joins.
- Regrouping begins when no other job is left. At most N groups are made across a seam.
- A photograph that was left out is tried in at most N more groups, which get smaller. The last has
  only that photograph and ones that are already placed, so an area with no model gets N - 1.
  Regrouping never repeats a group exactly, so a lone photograph may get fewer.

Resuming
- A job's result is recorded before it's logged or reported, and a removal before it begins. If the
  record can't be written, the run stops, or at cleaning's last step it logs that and removes nothing.
- A record that's cut short, changed or partly missing is damaged. What a stop left after its last
  whole entry is ignored, and a folder with only an unfinished first save counts as empty.
- A job whose model is set aside is forgotten, like one that crashed. But a failed bridge, or a group
  across a seam, still counts for the parts of that model, where they have its photographs.
- An empty placed.txt that an older version recorded as a bad fit, or as a join that lost photographs,
  is remembered as that.
- New jobs are numbered after the highest in jobs/ or in the record, so no number is used twice.
- A sound model's placed.txt may list its photographs in any order. A link or a folder in a file's place
  counts as missing. If several files are wrong, the log names one.
- A photograph of a model that's set aside or removed has to be listed too. One that's in no model may
  be dropped from the survey.
- A photograph that isn't placed is built as if it were new, unless a remembered build left it out. Then
  it needs a retry, even if a model that's now set aside had placed it.
- A correction gives such a photograph another first build, if the builds that left it out are no
  longer of its stage, or had a bad fit and now have a photograph that's withdrawn or of another stage.
  The retries that it used still count.
- A new photograph's group borrows from the model next to it, and from a second one if there's room. If
  all of its neighbors were left out, it borrows some of them, which uses none of their retries.
- Where models or new groups touch but share too little, one group is built across the gap, and uses
  no retry. That isn't done if a remembered group has crossed there, or if a run has finished with
  just these models and nothing forgotten, no later one has finished with a group forgotten, and there's
  no new group.
- Until a resumed run ends, report.txt and photographs.csv are those of the run before. With
  `--clean`, they may name models that have since been joined and removed.

Cleaning
- The last step comes after the report, and is done even if no model could be built. A run that couldn't
  save or print its report counts as stopped, and skips it. A signal cuts it short.
- A damaged piece is set aside and kept even if it had been joined into a sound model, though the log
  doesn't say why.
- Only jobs/N counts as a job's folder, where N is written as the program writes it. If that is itself
  a link, it's left alone, and that's logged.
- A removed model is set aside, unless it had been joined into a sound one, or is a spare or a part of
  one. A spare is a piece that was removed because the report didn't list it, for as long as the models
  that were listed are sound and have all of its photographs.
- A resume makes a spare again when no other job is left, and before it regroups, if it would now try to
  join it to a piece or to another spare. Its groups are built as they were, or in smaller ones if they
  no longer fit or have been corrected. Its failed bridges count for what's built.
- Of spares that share photographs, one is made at a time, as it may leave the others needless. A group
  that has been built again isn't built a third time, unless that job is forgotten, or its piece is
  removed in turn and could be joined.

Output
- Models that weren't joined may have photographs in common. Such a photograph counts in each model's
  size, and is listed under the largest. A piece with no photograph listed under it isn't reported.
- Two models have a weak link if they share a photograph, or if photographs listed under them overlap.
  A patch of photographs that were left out links each model around it to the largest of them.
- photographs.csv is in the survey's order. A photograph that's left out has the first reason that
  applies: it has no stage, it has no overlap, what the last build to leave it out did, or that the run
  stopped.
- In photographs.csv, `job` is the job that made the model, or the last that tried the photograph.
  A build doesn't count if the run was stopped during it, or before it could be run again.
- photographs.csv is meant for a spreadsheet. A cell that could run as a formula gets a ' in front,
  and the file has a byte-order mark unless it's all ASCII.
