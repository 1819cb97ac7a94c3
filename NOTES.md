# Notes

## Open questions about the spec
- **Does a render that timed out still count toward the limit?** It's taken to, since the service may
  still be drawing it. So every request has a deadline, and a render with no clear ending keeps its
  worker until then, even across a kill and a resume.
- **Does "fails for good" outlast the run?** It's taken not to. Running the command again gives a failed
  sheet a fresh set of attempts, so that an outage doesn't spoil the folder.
- **What if a road reaches an edge and the neighbor has nothing to meet it?** The edge still counts as
  stitched and blocks nothing. The loose end is left where it was drawn, and is reported.
- **Can the service's clock be trusted to within 2 s?** It's taken to be. If it's further behind, the service is still
  drawing a timed-out sheet when the next one starts, and the limit is exceeded with no warning. Sending the time
  that's left, beside the deadline, would guard against that, but changes the service's API.
- **After a stop, should one render in doubt hold up all the others?** It does: the next run starts no render until
  every saved deadline has passed, which can take the whole `--timeout`. It could instead hold back one worker for each.
- **Is a sheet whose saved file is damaged a failed sheet?** It's taken not to be. The run stops with code 3 and names
  the file, so unrelated exports wait until the operator deals with it. It could instead block only that sheet's work.
- **Should a road that crosses exactly at a sheet's corner be joined?** It isn't, since two edges could pull its end in
  different directions. One that ends in the corner on one sheet and 3 units along on the next keeps that gap, and only
  the second end is reported.

## Rules that must always hold
1. The service is never drawing more of my sheets than my worker limit, even during retries or just
   after I resume.
2. Each edge is stitched once, and only from two finished sheets.
3. I never get an export before its sheets and the edges between them are done, or half of one.
4. A sheet that fails for good blocks only its own edges and the exports that need it. I get all the rest.
5. However a run is stopped, running it again finishes the job, and no saved work is done again.
6. Stitching never joins two different roads or rivers, and never loses one.

## Other rules that a user would notice
- The limit is for one output folder. Only one run can use a folder at a time, but runs in different folders don't
  share a limit.
- A folder belongs to one job. Any change to the job, even to its order, needs a new folder. The options may change.
- A new folder that already has files in exports/ or progress/sheets/, edges/ or leases/ is refused.
- Sheets start in the job's order. A sheet that no export needs is still rendered and stitched, and its failure still
  makes the exit code 1.
- Two sheets, or two exports, can't have names that differ only in case. An export can't be empty. A sheet that's
  listed twice in one export counts once. A field that a job shouldn't have is refused.
- Sheets that touch only at a corner share no edge, and an end that's exactly in a corner is never joined or reported.
- Where a line crosses an edge several times, its ends are paired in order along the edge, with as many joins as there
  can be. If that leaves a choice of ends, it takes those whose gaps add up to the least.
- An export shows only the joins between its own sheets, so it's the same whatever happens to the sheets around it.
- An export that's removed from the folder is written again by the next run.
- To redraw a sheet, remove its file from progress/sheets. The next run refuses to start until the edges and exports
  that were made from it are removed too, and lists them. It never removes them itself.
- A drawing may have extra fields. One with an id that isn't valid Unicode is a wrong drawing, and is retried.
- A busy answer from the service uses up one of the sheet's attempts. A 429 with no Retry-After pauses for 1 s.
- A run doesn't end with code 0 or 1 until the service has surely stopped drawing for it.
- Progress goes to standard output, and a run stops with code 3 if that's closed.
- `--timeout` is at most 24 hours. After a signal, a run that hasn't stopped a minute past its timeout is ended.
