# Notes

## Open questions
SPEC.md is a brief, so these were decided without the owner.
- **Where do the overlaps and stages come from?** From two CSV files. The program never opens a
  photograph.
- **How is the outside tool called?** No tool is named, so README.md defines a small protocol for a
  wrapper script. The tool, not this program, judges whether a fit is bad.
- **How many shared photographs are "enough"?** Four, unless `--min-shared` says otherwise.
- **May a join drop a photograph that one of its pieces had placed?** No. Such a join counts as
  failed, which is the safer reading, but a tool that prunes as it joins will leave more pieces.

## Rules that must always hold
1. Pictures from different digging stages never enter the same model.
2. Two pieces are joined only when they share enough successfully placed photographs.
3. A failed join leaves both pieces intact, and a photograph that was placed stays placed.
4. Every photograph is listed once, as placed or as left out with a reason.
5. The jobs that run at once are never given more memory than the limit.
6. The run ends, however badly the tool does.
