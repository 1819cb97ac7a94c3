# sheets
Renders a region's map sheets several at a time, through an HTTP service. It stitches each edge as soon as both
neighbors have finished, and writes each export as SVG once its sheets and the edges between them are done. A sheet
that fails blocks only its own edges and the exports that need it.

## Try it
    stet build
    python3 demo/service.py 8700 C1 &    # a stand-in service, which refuses sheet C1
    sleep 1
    RENDER_URL=http://127.0.0.1:8700 tmp/main demo/job.json tmp/vale --workers 2
    kill $!

That writes tmp/vale/exports/west.svg, and ends with:

    export east is blocked by C1
    done: 5/6 sheets, 5/7 edges, 1/2 exports

Start the service without `C1` and run the same command, and it does just what's left.

## Running a job
    RENDER_URL=… tmp/main JOB FOLDER [--workers 4] [--attempts 4] [--timeout 60s]

JOB is a JSON file like [demo/job.json](demo/job.json). Each sheet has a name, a column (counting east) and a row
(counting south), and each export has a name and a list of sheets. A name is 1 to 100 letters, digits, `-` or `_`.
Exports go to FOLDER/exports, and the work so far to FOLDER/progress.

- **Retries.** The wait after a failure starts at 1 s and doubles up to 30 s, less a random part of up to half.
  Untried sheets go ahead of retries.
- **Stopping.** Ctrl-C, SIGTERM or SIGHUP starts nothing new, and waits for the renders under way so as to keep them.
  A second Ctrl-C quits at once.
- **Resuming.** Run the same command again, even after a kill or a power cut. If the service may still be drawing for
  the earlier run, new renders wait for that run's deadlines to pass.
- **Exit codes.** 0: all is done. 1: a sheet failed for good, and everything else is done. 2: the run couldn't start.
  3: it couldn't go on, as with a full disk or a damaged file. An interrupted run ends by its signal.

## The rendering service
Each attempt is one `POST /renders`, and a 200 answers it with the drawing:

    {"region": "vale", "sheet": "A1", "column": 0, "row": 0, "deadline": "2027-01-06T09:01:00.000Z"}

    {"sheet": "A1", "lines": [{"kind": "road", "id": "M4", "points": [[0, 420], [1000, 450]]}]}

A sheet is 1000 by 1000 whole units, with the origin at its northwest. A line is a `road` or a `river`, keeps its id
from sheet to sheet, and is cut wherever it leaves the sheet. Stitching joins two ends that have the same kind and id
and are within 10 units along the edge, by moving both to their midpoint.

| Answer | What happens |
|-|-|
| 500 with `{"render_error": "why"}`, 408, a wrong drawing, or no connection | The sheet is retried |
| 429, or 503 with Retry-After | The same, and no render starts for the time that's asked, up to 5 minutes |
| Any other 3xx or 4xx, or a drawing over 16 MiB | The sheet fails for good |
| A timeout, a lost connection, or any other status | The sheet is retried, but may still be being drawn, so it keeps its worker until 2 s after its deadline |

For the limit to hold at the service, the service has to stop drawing when it answers or at the deadline, whichever
comes first, and its clock can't be more than 2 s behind.

## What's proved, and what's tested
The proofs are about one run, or one step of it. They trust Stet's library, such as that `io.save` writes a file whole
or not at all. `stet prove --list-claims` lists them.

### The limit
**Proved:** the scheduler never has more sheets out for drawing than `--workers`, in any order of events. The service
is only called for a sheet that the scheduler handed out, once in an attempt, and after the deadline is saved. A render
that times out or loses its connection keeps its worker and its saved deadline until a sleep that's set for 2 s after
that deadline has ended. A new run pauses its renders for the same time, for every deadline that it finds saved,
or for that render's whole timeout and 2 s if the clock has been set back to before its start. Once a render is known
to be over, its saved deadline is removed, unless the run is killed first or the removal fails. A power cut can bring
it back, and the next run then waits longer than it had to.

**Only tested:** that the service itself never has more renders than the limit, with its clock 2 s behind and across
kills and power cuts. That takes in the sleep itself, the time that a worker tells the scheduler, the deadline that's
written in the request or read back from its file, which statuses leave a render in doubt, and the lock that keeps out
a second run.

### Edges and exports
**Proved:**
- The edges are exactly the pairs of neighbors, each once. An export has just the sheets that the job names for it.
- The scheduler hands out an edge at most once, and only when both of its sheets have finished. It hands out an export
  at most once, and only when its sheets and every edge between them are done.
- A sheet only counts as finished once the service's drawing of it is durably saved under its own name. An edge or an
  export is only saved when it's handed out, and only counts as done once it's durably saved under its own name.
- An edge is stitched from what's loaded for its own two sheets.
- A run begins with the work whose files it found counted as done, and the rest as waiting.
- Files are only written whole, and none is removed but a saved deadline.

**Only tested:** that different names make different files, that a file reads back as it was saved, that an earlier
run's files survive a power cut, and that a job is refused only if it has a mistake.

### Failures and retries
**Proved:**
- A sheet fails for good only when one of its own renders is refused, or fails on its last attempt. The end of one
  sheet's render changes no other sheet's state or count of attempts.
- The scheduler doesn't send a free worker away while a sheet is waiting, or keep it idle once one may start.
- When the scheduler has nothing left to do, the edges and exports that aren't done are exactly those with a failed
  sheet.
- A retry is due within 30 s, and a busy answer asks for a pause of at most 5 minutes.

**Only tested:** that a run gets that far and ends; what each of the service's answers means; the doubling of the wait;
timeouts, signals, the report and the exit codes.

### Stitching
**Proved,** for any two drawings:
- A join has one end from each sheet, on their shared edge, of one road or river and within 10 units. No end is joined
  twice.
- Of any two ends that could be joined, at least one is. So if neither has another candidate, they're joined to each
  other. Every end along the edge that isn't joined is listed as loose, except in a corner.
- Both ends of a join are to move to their midpoint. Moving a drawing's ends keeps every line, and moves no other point.

**Only tested:** that the ends chosen give the most joins and the smallest gaps, which is compared with every other
choice on generated ends. Gathering the moves from all of an export's edges, and writing the SVG: a test on generated
lines expects each one in the export once, with its ends where they should be.

### Checked at run time
An export has no edge that leaves its own sheets, and only work that was handed out can be reported as done.

The tests run the command against a fake service, with simulated kills, power cuts and network and disk faults, and
against the demo service over a real socket.
