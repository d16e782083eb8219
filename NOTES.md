# Notes

## Open questions
SPEC.md is a brief, so these were decided without the owner.
- **Where do the overlaps and stages come from?** From two CSV files. The program never opens a
  photograph.
- **How is the outside tool called?** No tool is named, so README.md defines a small protocol for a
  wrapper script. The tool, not this program, judges whether a fit is bad.
- **How many shared photographs are "enough"?** Four, unless `--min-shared` says otherwise.
- **May a join drop a photograph that one of its pieces had placed?** No. Such a join counts as
  failed, which is the safer reading, but a tool that prunes as it joins will leave more pieces.
- **Do the records mark an unknown stage with a word, such as `?` or 不明?** Only a blank cell means
  "no stage". A word counts as a stage of its own, so the photographs that have it are built together,
  whichever stages they really came from. If there's such a word, it should count as blank.
- **Does the real tool give the same answer each time?** That's assumed, so no group is repeated, and a
  lone photograph that was left out may get just one retry, whatever `--retries` is. A tool that drops
  a tenth of each group at random lost 18 of 10,000 that way. Repeating the group would win most of
  those back, but would cost `--retries` builds, and not one, for each that's really unusable.
- **Should there be a limit on the number of jobs?** There's none. If every join fails, 400 photographs
  take about 290 jobs where 30 would do, 1,150 with `--retries 10` and 6,300 with 30. A limit would end
  such a run sooner, but could also end one that was about to succeed.
- **Should a piece be reported if all of its photographs are listed under larger ones?** It isn't, so
  its failed joins are only in the log, and it may be larger than a model that is reported.
- **Should a crash be a photograph's reason, if the run was stopped before the rerun?** It isn't, as the
  crash may only mean that the memory estimate was low. The log has it.

## Rules that must always hold
1. Pictures from different digging stages never enter the same model.
2. Two pieces are joined only when they share enough successfully placed photographs.
3. A failed join leaves both pieces intact, and a photograph that was placed stays placed.
4. Every photograph is listed once, as placed or as left out with a reason.
5. The jobs that run at once are never given more memory than the limit.
6. The run ends however often the tool fails, as long as each job ends or `--timeout` is set.

## Other rules
Input
- Spaces around a cell and extra columns are ignored. That includes full-width and no-break spaces
  around a name or a stage, and a stage of nothing else is no stage. Stages are otherwise compared
  exactly.
- A photograph with no stage, or with no overlap within its stage, is left out and never built.
- A photograph that's listed twice, a name with a control character, or an overlap with an unlisted
  photograph stops the run before it begins.
- A pair that's listed twice counts with its higher number. An overlap of 0 matches, or of a
  photograph with itself, is ignored.

Builds and joins
- Groups are smaller than `--group-size` if the memory limit needs that. A limit that doesn't allow
  twice `--min-shared` photographs is refused.
- Neighboring groups share twice `--min-shared` photographs, or half a group if that's fewer.
- A bridge is exactly `--min-shared` photographs. One that was in a failed bridge isn't used between
  those pieces again, even after they've grown.
- The smallest join goes first. While builds are waiting, a piece isn't joined to one that's less
  than half its size. A piece is never joined to one that has all of its photographs.
- A join that wouldn't fit in the memory limit isn't tried, and is reported as a weak link.
- A job that crashes is run once more, alone, with all of the memory. There's no time limit unless
  `--timeout` gives one, and a job that reaches it isn't run again.
- A build that places fewer than two photographs is a bad fit. A model is unusable if it has a link
  or a file that can't be read, has no placed.txt, or lists a photograph that its job wasn't given.
- Nothing that a job does to its own folder stops the run. If a join's copies can't be removed, that's
  logged, and they stay on the disk.
- A job counts as crashed if a process that it started is still running 3 seconds after it exits.

Retries, where N is `--retries`
- Two pieces are tried by at most N + 1 bridges, and not at all once each has failed 2(N + 1) joins.
- Regrouping begins when no other job is left. At most N groups are made across a seam.
- A photograph that was left out is tried in at most N more groups, which get smaller. The last has
  only that photograph and ones that are already placed, so an area with no model gets N - 1.
- Regrouping never repeats a group exactly.

Output
- Models that weren't joined may have photographs in common. Such a photograph counts in each model's
  size, and is listed under the largest. A piece with no photograph listed under it isn't reported.
- Two models have a weak link if they share a photograph, or if photographs listed under them overlap.
  A patch of photographs that were left out links each model around it to the largest of them.
- In photographs.csv, `job` is the job that made the model, or the last that tried the photograph.
  A build doesn't count if the run was stopped during it, or before it could be run again.
- photographs.csv is meant for a spreadsheet. A cell that could run as a formula gets a ' in front,
  and the file has a byte-order mark unless it's all ASCII.
- No model is ever removed, including those that were joined into larger ones.
