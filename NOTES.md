# Notes

## Open questions about the spec
- **Does a render that timed out still count toward the limit?** It's taken to, since the service may
  still be drawing it. So every request has a deadline, and a render with no clear ending keeps its
  worker until then, even across a kill and a resume.
- **Does "fails for good" outlast the run?** It's taken not to. Running the command again gives a failed
  sheet a fresh set of attempts, so that an outage doesn't spoil the folder.
- **What if a road reaches an edge and the neighbor has nothing to meet it?** The edge still counts as
  stitched and blocks nothing. The loose end is left where it was drawn, and is reported.

## Rules that must always hold
1. The service is never drawing more of my sheets than my worker limit, even during retries or just
   after I resume.
2. Each edge is stitched once, and only from two finished sheets.
3. I never get an export before its sheets and the edges between them are done, or half of one.
4. A sheet that fails for good blocks only its own edges and the exports that need it. I get all the rest.
5. However a run is stopped, running it again finishes the job, and no saved work is done again.
6. Stitching never joins two different roads or rivers, and never loses one.
