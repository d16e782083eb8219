# Notes

## Open questions
These were decided without the owner.
- **Does `--clean` keep a damaged piece that had been joined into a sound model?** Yes. It's set aside,
  though the log doesn't say why, and cleaning keeps every model that's set aside.
- **Is rule 7 broken when a correction needs pieces that `--clean` has removed?** It's taken not to be.
  A removed model is no longer sound, so its photographs are built again.
- **Does a run that finished, but couldn't save or print its report, clean up at its end?** No. It counts
  as stopped.

## Rules that must always hold
1. Pictures from different digging stages never enter the same model. No model that's joined or
   reported mixes stages, by the survey as it's now given.
2. Two pieces are joined only when they share enough successfully placed photographs.
3. A failed join leaves both pieces intact, and a photograph that was placed stays placed, unless a
   resume sets its model aside.
4. Every photograph is listed once, as placed or as left out with a true reason.
5. The jobs that run at once are never given more memory than the limit.
6. The run ends however often the tool fails, as long as each job ends or `--timeout` is set.
7. However often a run is stopped and resumed, no sound model whose result was logged is lost or made
   again, and no half-made model is ever used. One that `--clean` has begun to remove isn't sound.
8. Every model that a run reports is whole on the disk when that run ends.
9. Cleaning removes nothing outside the jobs' own folders.
10. Without `--clean`, no model is removed.
11. Putting a wrong stage back restores every model that it set aside, unless that model had already
    been removed.
12. Ignoring overlaps never cuts off a photograph or an area.

## Other rules
Input
- Only a blank cell means no stage. A word such as `?` is a stage of its own.
- Spaces around a cell and extra columns are ignored. That includes full-width and no-break spaces
  around a name or a stage, and a stage of nothing else is no stage. Stages are otherwise compared
  exactly.
- A photograph with no stage, or with no overlap within its stage, is left out and never built.
- A photograph that's listed twice, a name with a control character, or an overlap with an unlisted
  photograph stops the run before it begins.
- A pair that's listed twice counts with its higher number. An overlap of 0 matches, or of a
  photograph with itself, is ignored.

Builds and joins
- Groups are smaller than `--group-size` if the memory limit needs that. A limit that doesn't allow
  twice `--min-shared` photographs is refused.
- Neighboring groups share twice `--min-shared` photographs, or half a group if that's fewer.
- A join that drops a photograph that one of its pieces had placed counts as failed.
- A bridge is exactly `--min-shared` photographs. One that was in a failed bridge isn't used between
  those pieces again, even after they've grown.
- The smallest join goes first. While builds are waiting, a piece isn't joined to one that's less
  than half its size. A piece is never joined to one that has all of its photographs.
- A join that wouldn't fit in the memory limit isn't tried, and is reported as a weak link.
- A job that crashes is run once more, alone, with all of the memory. There's no time limit unless
  `--timeout` gives one, and a job that reaches it isn't run again.
- A model is unusable if it has a link or a file that can't be read, has no placed.txt, or lists no
  photograph or one that its job wasn't given.
- Nothing that a job does to its own folder stops the run. If a join's copies can't be removed, that's
  logged, and they stay on the disk.
- A job counts as crashed if a process that it started is still running 3 seconds after it exits.

Retries, where N is `--retries`
- Two pieces are tried by at most N + 1 bridges, and not at all once each has failed 2(N + 1) joins.
- Regrouping begins when no other job is left. At most N groups are made across a seam.
- A photograph that was left out is tried in at most N more groups, which get smaller. The last has
  only that photograph and ones that are already placed, so an area with no model gets N - 1.
- Regrouping never repeats a group exactly, so a lone photograph may get fewer than N tries.
- There's no other limit on the number of jobs.

Resuming
- A job's result is recorded before it's logged or reported. If it can't be, the run stops.
- A record that's cut short, changed or partly missing is damaged. What a stop left after its last
  whole entry is ignored, and a folder with only an unfinished first save counts as empty.
- A job is forgotten if it was running, crashed, timed out or left an unusable model, or if its model
  is set aside. All others are remembered, with their groups, failed bridges and retries. That includes
  a join that lost photographs, and an empty placed.txt that an older version recorded as that or as a
  bad fit.
- New jobs are numbered after the highest in jobs/ or in the record, so no number is used twice.
- A model is set aside unless its photographs now have one recorded stage, its placed.txt can be
  read and lists just those, in any order, and its files are whole as README.md says. A link or a folder
  in a file's place counts as missing. If several files are wrong, the log names one.
- A photograph of any model, even one that's set aside or removed, has to be listed. Others may be
  dropped.
- A correction gives a photograph that was left out another first build, if the builds that left it
  out are no longer of its stage, or had a bad fit and now have a photograph that's withdrawn or of
  another stage. The retries that it used still count.
- With `--retries 0`, a photograph that only a set-aside model had placed isn't rebuilt if a remembered
  build left it out.
- A photograph that isn't placed, and that no remembered build left out, is built as if it were new.
  Its group borrows from the model next to it, and from a second one if there's room. If all of its
  neighbors were left out, it borrows some of them, which uses none of their retries.
- Where models or new groups touch but share too little, one group is built across the gap, and uses
  no retry. That isn't done if a remembered group has crossed there, or if a run has finished with
  just these models and nothing forgotten, no later one has finished with a group forgotten, and there's
  no new group.
- A failed bridge, or a group across a seam, still counts for the parts of a model that's set aside,
  where they have its photographs.
- Two pieces from earlier runs aren't joined if a third has all of their photographs.
- What a forgotten job left stays on the disk, but `--clean` removes its model unless that's set
  aside. A killed join's copies always stay.
- Until a resumed run ends, report.txt and photographs.csv are still those of the run before. With
  `--clean`, they may name models that have since been joined and removed.

Cleaning
- A removal is recorded before it begins. No later run uses that model, even if some or all of it is
  still there. If the last step's removals can't be recorded, that's logged and they're skipped.
- A removed model's job is still remembered while the model that it was joined into is sound. Otherwise
  it's set aside.
- A piece that was removed because the report didn't list it is remembered too, while the models that
  were listed are sound and have all of its photographs. Otherwise it's set aside.
- When no other job is left, and before it regroups, a resume makes such a piece again if it would now
  try to join it to a piece, or to another like it. Its groups are built as they were, or in smaller ones
  if they no longer fit or have been corrected. Its failed bridges count for what's built.
- Of such pieces that share photographs, one is made at a time, as it may leave the others needless.
  A group that has been built again isn't built a third time, unless that job is forgotten, or its piece
  is removed in turn and could be joined.
- The last step comes after the report, and is done even if no model could be built. A signal cuts it
  short.
- Only jobs/N counts as a job's folder, where N is written as the program writes it. If that is itself
  a link, it's left alone, and that's logged.

Output
- Models that weren't joined may have photographs in common. Such a photograph counts in each model's
  size, and is listed under the largest. A piece with no photograph listed under it isn't reported.
- Two models have a weak link if they share a photograph, or if photographs listed under them overlap.
  A patch of photographs that were left out links each model around it to the largest of them.
- In photographs.csv, `job` is the job that made the model, or the last that tried the photograph.
  A build doesn't count if the run was stopped during it, or before it could be run again.
- photographs.csv is meant for a spreadsheet. A cell that could run as a formula gets a ' in front,
  and the file has a byte-order mark unless it's all ASCII.
