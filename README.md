# sheets
Renders a region's map sheets several at a time, through an HTTP service. It stitches each edge as soon as both
neighbors have finished, and writes each export as SVG once its sheets and the edges between them are done. A sheet
that fails blocks only its own edges and the exports that need it.

## Try it
    stet build
    python3 demo/service.py 8700 C1 &    # a stand-in service, which refuses sheet C1
    sleep 1
    RENDER_URL=http://127.0.0.1:8700 tmp/main demo/job.json tmp/vale --workers 2
    kill $!

That writes tmp/vale/exports/west.svg, and ends with:

    export east is blocked by C1
    done: 5/6 sheets, 5/7 edges, 1/2 exports

Start the service without `C1` and run the same command, and it does just what's left.

## Running a job
    RENDER_URL=… tmp/main JOB FOLDER [--workers 4] [--attempts 4] [--timeout 60s]

JOB is a JSON file like [demo/job.json](demo/job.json). Each sheet has a name, a column (counting east) and a row
(counting south), and each export has a name and a list of sheets. A name is 1 to 100 letters, digits, `-` or `_`.
Exports go to FOLDER/exports, and the work so far to FOLDER/progress.

- **Retries.** The wait after a failure starts at 1 s and doubles up to 30 s, less a random part of up to half.
  Untried sheets go ahead of retries.
- **Stopping.** Ctrl-C, SIGTERM or SIGHUP starts nothing new, and waits for the renders under way so as to keep them.
  A second Ctrl-C quits at once.
- **Resuming.** Run the same command again, even after a kill or a power cut. If the service may still be drawing for
  the earlier run, new renders wait for that run's deadlines to pass.
- **Exit codes.** 0: all is done. 1: a sheet failed for good, and everything else is done. 2: the run couldn't start.
  3: it couldn't go on, as with a full disk or a damaged file. An interrupted run ends by its signal.

## The rendering service
Each attempt is one `POST /renders`, and a 200 answers it with the drawing:

    {"region": "vale", "sheet": "A1", "column": 0, "row": 0, "deadline": "2027-01-06T09:01:00.000Z"}

    {"sheet": "A1", "lines": [{"kind": "road", "id": "M4", "points": [[0, 420], [1000, 450]]}]}

A sheet is 1000 by 1000 whole units, with the origin at its northwest. A line is a `road` or a `river`, keeps its id
from sheet to sheet, and is cut wherever it leaves the sheet. Stitching joins two ends that have the same kind and id
and are within 10 units along the edge, by moving both to their midpoint.

| Answer | What happens |
|-|-|
| 500 with `{"render_error": "why"}`, 408, a wrong drawing, or no connection | The sheet is retried |
| 429, or 503 with Retry-After | The same, and no render starts for the time that's asked, up to 5 minutes |
| Any other 3xx or 4xx, or a drawing over 16 MiB | The sheet fails for good |
| A timeout, a lost connection, or any other status | The sheet is retried, but may still be being drawn, so it keeps its worker until 2 s after its deadline |

For the limit to hold at the service, the service has to stop drawing when it answers or at the deadline, whichever
comes first, and its clock can't be more than 2 s behind.

## What's proved, and what's tested
**Proved** of the scheduler (src/board.stet), for any order of events:
- It never has more sheets out for drawing than there are workers.
- It hands out an edge at most once, and only when both of its sheets have finished.
- It hands out an export at most once, and only when its sheets and the edges found between them are done.
- When it has nothing left to do, the edges and exports that aren't done are exactly those with a failed sheet.

Also proved: an attempt saves its deadline before it calls the service, and only reports a sheet as finished after
saving it. Of the ends that were found along an edge, stitching only pairs those of one road or river, within 10 units.

**Checked at run time:** each export's edges lie between its own sheets, and only work that was handed out can be
reported as done.

**Only tested,** against a fake service with simulated kills, power cuts and network and disk faults, and against the
demo service over a real socket: that the service itself never has more renders than the limit; that a run ends;
retries, timeouts, stopping and resuming; finding the edges; finding and moving the lines' ends; and the SVG.
