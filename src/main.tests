// These tests run the real main against a fake service, on a simulated network, disk and clock.
import tasks
import unix
import server/scenarios {
  Peers, peer_address, move_clock, power_loss, read_file, start_command, wait, remove_file,
  run_command, set_disk_fault, set_peer, write_file,
}
import ./fake_service { Act, Service }
import ./plan { Group, Name, Sheet }

with scenarios, Peers = Service {}

const command = "job.json out --workers 2 --attempts 3 --timeout 10s"

fn with_service(story: fn()) {
  variables: [Str] = ["RENDER_URL={peer_address("render")}"]
  scenarios.run(
    main,
    autostart: false,
    settings: variables,
    files: [("job.json", fake_service.job)],
    story,
  )
}

fn export(name: Str) -> Text? { read_file("out/exports/{name}.svg") }
fn requested() -> List<Text> { Peers.requests.map(((sheet, _)) => sheet) }

test "a job is rendered two at a time, and stitched as neighbors finish" {
  with_service(() => {
    run = run_command(command)
    expect run.exit_code == 0 and run.stderr == ""
    expect run.stdout.ends_with("done: 6/6 sheets, 7/7 edges, 3/3 exports\n")
    expect requested().sorted() == ["a", "b", "c", "d", "e", "f"] and Peers.most_at_once == 2
    expect run.stdout.cut_text("rendered e").0.contains("stitched a+b: 1 joined\n")

    east = export("east") else panic("no export")
    expect east.contains(`"604,0 602,1000"`) and east.contains(`"602,0 600,1000"`)
  })
}

test "a refused sheet blocks only its own edges and exports" {
  with_service(() => {
    Peers.script["b"] = [:refuse]
    run = run_command(command)
    expect run.exit_code == 1 and requested().size == 6
    expect run.stdout.contains("gave up on b (attempt 1 of 3): status 422: no survey\n")
    expect run.stdout.ends_with(
      "export west is blocked by b\ndone: 5/6 sheets, 4/7 edges, 2/3 exports\n"
    )
    expect export("west") is none and export("east") is not none and export("south") is not none
  })
}

test "the service can't forge a line of progress, or send codes to the terminal" {
  with_service(() => {
    Peers.refusal = "no\nexported west\u{1b}[2J"
    Peers.script["b"] = [:refuse]
    printed = run_command(command).stdout
    expect printed.contains("status 422: no")
    expect not printed.contains("\nexported west") and not printed.contains("\u{1b}")
  })
}

test "a line with nothing to meet it is reported, is left as it was drawn, and blocks nothing" {
  with_service(() => {
    Peers.gap = 11
    run = run_command(command)
    expect run.exit_code == 0 and run.stdout.ends_with(all_done)
    expect run.stdout.contains(
      "stitched a+b: 0 joined, road M0 is loose at 300, road M0 is loose at 311\n"
    )

    east = export("east") else panic("no export")
    expect east.count(`"611,0 600,1000"`) == 2
  })
}

test "a sheet that no export needs is still rendered and stitched, and its failure counts" {
  is_refused = each(false, true)
  with_service(() => {
    write_file("job.json", small_job.replace(`["a", "b"]`, `["a"]`))
    if is_refused { Peers.script["b"] = [:refuse] }
    run = run_command(command)
    expect run.exit_code == if is_refused { 1 } else { 0 }
    expect run.stdout.contains("stitched a+b") == not is_refused
    expect export("both") is not none
  })
}

test "the defaults are 4 workers, 4 attempts and 60 s" {
  with_service(() => {
    Peers.limit = 4
    Peers.script["a"] = List.filled(5, Act.hang)
    expect run_command("job.json out").exit_code == 1 and Peers.most_at_once == 4
    times = times_requested("a")
    expect times.size == 4 and 62s <= times[1] - times[0] <= 62s + 100ms
  })
}

test "an option that's out of range is refused before anything is rendered" {
  option = each("--workers 0", "--attempts 0", "--timeout 0s", "--timeout 86401s")
  with_service(() => {
    expect run_command("job.json out {option}").exit_code == 2 and requested().is_empty()
    expect run_command("job.json out --workers 2 --timeout 24h").exit_code == 0
  })
}

test "a run can't start without the service's address" {
  variables: List<Str> = each([], ["RENDER_URL=not a url"])
  scenarios.run(
    main,
    autostart: false,
    settings: variables,
    files: [("job.json", fake_service.job)],
    () => {
      run = run_command(command)
      expect run.exit_code == 2 and run.stderr.contains("RENDER_URL")
    },
  )
}

test "a job that can't be used is refused, with the reason" {
  (job, reason) = each(
    (`{"region":"vale","sheets":[],"exports":[],"export":[]}`, "export"),
    (
      `{"region":"vale","sheets":[{"name":"../a","column":0,"row":0}],"exports":[]}`,
      "must be 1 to 100 letters",
    ),
    (
      `{"region":"vale","sheets":[],"exports":[{"name":"x","sheets":["a"]}]}`,
      "export x needs a, which isn't a sheet",
    ),
  )
  with_service(() => {
    write_file("job.json", job)
    run = run_command(command)
    expect run.exit_code == 2 and run.stderr.contains(reason)
    expect run_command("missing.json out").stderr.contains("no such file")
  })
}

test "a job with no sheets is done at once" {
  with_service(() => {
    write_file("job.json", `{"region":"vale","sheets":[],"exports":[]}`)
    run = run_command(command)
    expect run.exit_code == 0 and run.stdout == "done: 0/0 sheets, 0/0 edges, 0/0 exports\n"
  })
}

// ## Retries

fn times_requested(name: Str) -> List<Moment> {
  Peers.requests.filter(((sheet, _)) => sheet == name).map(((_, at)) => at)
}

test "a sheet is retried after each kind of failure, until its attempts run out" {
  act = each(Act.hang, :hang_up, :bad_gateway, :crash, :garble, :ask_for_pause)
  failures = each(2, 3)
  with_service(() => {
    Peers.script["a"] = List.filled(failures, act)
    run = run_command(command)
    expect times_requested("a").size == 3 and requested().size == 8
    expect run.exit_code == if failures == 3 { 1 } else { 0 }
    expect (export("west") is none) == (failures == 3)
    expect export("east") is not none and export("south") is not none
  })
}

test "a render in doubt keeps its worker until 2 s after its deadline, and no longer" {
  act = each(Act.hang, :hang_up, :bad_gateway)
  clock_lag = each(2s, 0s, -5s)
  with_service(() => {
    Peers.limit = 1
    Peers.clock_lag = clock_lag
    Peers.script["a"] = [act]
    expect run_command("job.json out --workers 1 --timeout 10s").exit_code == 0
    expect 12s - 100ms <= Peers.requests[1].1 - Peers.requests[0].1 <= 12s + 100ms
  })
}

test "a run doesn't end while the service may be drawing a sheet that it gave up on" {
  with_service(() => {
    Peers.script["f"] = [:hang_up]
    expect run_command("job.json out --workers 2 --attempts 1 --timeout 10s").exit_code == 1
    now = Clock.monotonic()
    expect Peers.render_ends.all(end => end <= now)
  })
}

test "the wait between attempts doubles, up to 30 s" {
  with_service(() => {
    for sheet in ["a", "b", "c", "d", "e", "f"] { Peers.script[sheet] = List.filled(8, Act.crash) }
    Peers.limit = 6
    expect run_command("job.json out --workers 6 --attempts 9").exit_code == 0

    // Each attempt takes a second, and each wait is shortened by up to half.
    for sheet in ["a", "b", "c", "d", "e", "f"] {
      times = times_requested(sheet)
      for index, longest in [1s, 2s, 4s, 8s, 16s, 30s, 30s, 30s] {
        expect longest / 2 <= times[index + 1] - times[index] - 1s <= longest + 100ms
      }
    }

    // Sheets that began by failing together have drifted apart.
    expect (times_requested("a")[8] - times_requested("b")[8]).ms().abs() > 100
  })
}

test "a sheet that hangs doesn't delay unrelated exports" {
  with_service(() => {
    Peers.script["a"] = [:hang, :hang, :hang]
    (before, after) = run_command(command).stdout.cut_text("will retry a (attempt 1 of 3)")
    expect after is not none
    expect before.contains("exported east") and before.contains("exported south")
  })
}

test "a slow render finishes if the timeout allows it" {
  with_service(() => {
    Peers.script["a"] = [:draw_slowly]
    expect run_command("job.json out --workers 2").exit_code == 0 and requested().size == 6
  })
}

test "a busy service gets no renders until its pause is over, or for 5 minutes" {
  (asked, pause) = each((20s, 20s), (24h, 5m))
  with_service(() => {
    Peers.pause = asked
    Peers.script["a"] = [:ask_for_pause]
    expect run_command(command).exit_code == 0
    expect pause <= Peers.requests[2].1 - times_requested("a")[0] <= pause + 100ms
  })
}

test "a service that's down fails every sheet" {
  with_service(() => {
    set_peer("render", :down)
    run = run_command(command)
    expect run.exit_code == 1 and run.stdout.count("gave up on") == 6
    expect run.stdout.ends_with("done: 0/6 sheets, 0/7 edges, 0/3 exports\n")
  })
}

type SheetName = a | b | c | d | e | f
type FewWorkers = Int where 1 <= it <= 4

// Whether three attempts are too few, for a sheet whose requests go like this.
fn fails_for_good(acts: [Act]) -> Bool {
  for act in acts.first_items(3) {
    if act is :draw { return false }
    if act is :refuse { return true }
  }

  acts.size >= 3
}

test "whatever the service does, the result matches a simple model" (
  script: List<(SheetName, Act)>,
  workers: FewWorkers,
) {
  with_service(() => {
    Peers.limit = workers
    var acts = Map<Text, List<Act>>()
    for (sheet, act) in script { acts.get_or_insert(sheet.name, []).push(act) }
    Peers.script = acts
    run = run_command("job.json out --workers {workers} --attempts 3 --timeout 10s")

    var failed = List<Text>()
    for sheet, own_acts in acts {
      if fails_for_good(own_acts) { failed.push(sheet) }
    }

    expect run.exit_code == if failed.is_empty() { 0 } else { 1 }
    for edge in ["a+b", "b+c", "d+e", "e+f", "a+d", "b+e", "c+f"] {
      is_blocked = failed.any(sheet => edge.contains(sheet))
      expect run.stdout.count("stitched {edge}") == if is_blocked { 0 } else { 1 }
    }

    for (name, sheets) in [("west", "abde"), ("east", "cf"), ("south", "def")] {
      expect (export(name) is none) == failed.any(sheet => sheets.contains(sheet))
    }
  })
}

// ## Resuming

const all_done = "done: 6/6 sheets, 7/7 edges, 3/3 exports\n"

test "another run tries the failed sheet again, and repeats nothing" {
  with_service(() => {
    Peers.script["c"] = [:refuse]
    expect run_command(command).exit_code == 1

    second = run_command(command)
    expect second.exit_code == 0
    expect second.stdout
      == "rendered c\nstitched b+c: 1 joined\nstitched c+f: 1 joined\nexported east\n{all_done}"
    expect run_command(command).stdout == all_done and requested().size == 7
  })
}

test "an export that was taken away is written again, without rendering" {
  with_service(() => {
    expect run_command(command).exit_code == 0
    before = export("west")
    remove_file("out/exports/west.svg")
    expect run_command(command).stdout == "exported west\n{all_done}"
    expect export("west") == before and requested().size == 6
  })
}

test "a sheet is only redrawn once all that was made from it has been removed" {
  with_service(() => {
    expect run_command(command).exit_code == 0
    remove_file("out/progress/sheets/c.json")
    refused = run_command(command)
    expect refused.exit_code == 2 and requested().size == 6

    for file in [
      "out/progress/edges/b+c.json", "out/progress/edges/c+f.json", "out/exports/east.svg",
    ] {
      expect refused.stderr.contains(file)
      remove_file(file)
    }

    expect run_command(command).exit_code == 0 and requested()[6..] == ["c"]
  })
}

test "an edge is only stitched again once the exports that were made from it have been removed" {
  with_service(() => {
    expect run_command(command).exit_code == 0
    remove_file("out/progress/edges/c+f.json")
    refused = run_command(command)
    expect refused.exit_code == 2 and refused.stderr.contains("out/exports/east.svg")

    remove_file("out/exports/east.svg")
    expect run_command(command).stdout == "stitched c+f: 1 joined\nexported east\n{all_done}"
  })
}

// A row of sheets that are all in one export, named "all".
fn row_job(names: [Text]) -> Text {
  sheets = List.filled_by(names.size, at => Sheet { name: names[at], column: i32(at), row: 0 })
  all = Group { name: "all", sheets: names.map(name => Name(name)) }
  json.encode(Job { region: "vale", sheets, exports: [all] })
}

test "every file that has to be removed is listed, even if there are many" {
  with_service(() => {
    names = List.filled_by(12, at => "{at}".pad_start(40, 's'))
    write_file("job.json", row_job(names))
    expect run_command(command).exit_code == 0

    for name in names { remove_file("out/progress/sheets/{name}.json") }
    listed = run_command(command).stderr
    expect listed.count("out/progress/edges/") == 11 and listed.contains("out/exports/all.svg")
  })
}

test "whatever is removed, the files made from it are named, and then the job can finish" (
  is_sheet_gone: [Bool; 7],
  is_edge_gone: [Bool; 6],
) {
  set_time_limit(120s)
  with_service(() => {
    names = List.filled_by(7, at => "{at}".pad_start(100, 's'))
    write_file("job.json", row_job(names))
    expect run_command(command).exit_code == 0

    var orphans = List<Text>()
    for at, name in names {
      if is_sheet_gone[at] { remove_file("out/progress/sheets/{name}.json") }
    }

    for at, is_gone in is_edge_gone {
      file = "out/progress/edges/{names[at]}+{names[at + 1]}.json"
      if is_gone {
        remove_file(file)
      } else if is_sheet_gone[at] or is_sheet_gone[at + 1] {
        orphans.push(file)
      }
    }

    if is_sheet_gone.has(true) or is_edge_gone.has(true) {
      orphans.push("out/exports/all.svg")
      refused = run_command(command)
      expect refused.exit_code == 2 and refused.stderr.count("out/") == orphans.size
      expect orphans.all(file => refused.stderr.contains(file))
    }

    for file in orphans { remove_file(file) }
    expect run_command(command).stdout.ends_with("done: 7/7 sheets, 6/6 edges, 1/1 exports\n")
    expect requested().size == 7 + is_sheet_gone.count(is_gone => is_gone)
  })
}

test "a changed job can't resume in the same folder" {
  with_service(() => {
    expect run_command(command).exit_code == 0
    write_file("job.json", fake_service.job.replace("vale", "fell"))
    run = run_command(command)
    expect run.exit_code == 2 and run.stderr.contains("belongs to a different job")
  })
}

test "of two runs at once, one is turned away" {
  with_service(() => {
    runs = simulate(only: [], () => tasks.map_index(2, _ => run_command(command)))
    expect runs.any(run => run.exit_code == 0) and requested().size == 6
    expect runs.all(run => run.exit_code == 0 or run.stderr.contains("another run is using"))
  })
}

test "a damaged file stops the run, and is named" {
  with_service(() => {
    Peers.script["c"] = [:refuse]
    expect run_command(command).exit_code == 1
    write_file("out/progress/sheets/b.json", "\{")
    run = run_command(command)
    expect run.exit_code == 3 and run.stderr.contains("out/progress/sheets/b.json")
    expect read_file("out/progress/edges/b+c.json") is none
  })
}

// ## Crashes

test "the renders of a run that was killed count toward the limit" {
  cuts_power = each(false, true)
  with_service(() => {
    for sheet in ["c", "d"] { Peers.script[sheet] = [:hang] }
    first = start_command(command)
    wait(3s)
    if cuts_power { power_loss() } else { first.signal(:kill) }

    second = run_command(command)
    expect second.exit_code == 0 and second.stdout.starts_with("waiting ")
    expect requested().sorted() == ["a", "b", "c", "c", "d", "d", "e", "f"]
  })
}

test "the limit holds through two kills in a row, even if the later runs have a shorter timeout" {
  second_lasts = each(1s, 57s, 58500ms, 59500ms)
  with_service(() => {
    for sheet in ["c", "d"] { Peers.script[sheet] = [:hang, :hang] }
    first = start_command("job.json out --workers 2 --timeout 60s")
    wait(4s)
    first.signal(:kill)

    second = start_command(command)
    wait(second_lasts)
    second.signal(:kill)
    expect run_command(command).exit_code == 0
    expect times_requested("c")[1] - times_requested("c")[0] >= 62s - 100ms
  })
}

test "edges and exports don't wait for an earlier run's renders" {
  with_service(() => {
    Peers.script["a"] = [:hang]
    first = start_command(command)
    wait(7s)
    first.signal(:kill)
    remove_file("out/exports/east.svg")

    second = start_command(command)
    wait(1s)
    expect export("east") is not none and times_requested("a").size == 1
    expect second.wait_for_exit(20s) == 0
  })
}

test "a run long after a kill doesn't wait, and a clock that's set back doesn't stall it" {
  clock_change = each(0s, -24h)
  with_service(() => {
    Peers.script["a"] = [:hang]
    first = start_command(command)
    wait(3s)
    first.signal(:kill)
    wait(1m)
    move_clock(clock_change)

    second = start_command(command)
    expect second.wait_for_exit(20s) == 0
    expect second.stdout().starts_with("waiting 12s") == (clock_change < 0s)
    expect second.stdout().contains("waiting") == (clock_change < 0s)
  })
}

const small_job = `
  {"region": "vale",
   "sheets": [{"name": "a", "column": 0, "row": 0}, {"name": "b", "column": 1, "row": 0}],
   "exports": [{"name": "both", "sheets": ["a", "b"]}]}
  `

test "whatever fails, the limit holds and the next run finishes the job without repeating work" {
  set_time_limit(120s)
  with_service(() => {
    Peers.limit = 1
    write_file("job.json", small_job)
    one_worker = "job.json out --workers 1 --timeout 10s"
    first = simulate(() => run_command(one_worker))
    early_export = export("both")
    was_stitched = read_file("out/progress/edges/a+b.json") is not none
    if early_export is not none { expect was_stitched }

    second = run_command(one_worker)
    expect second.exit_code == 0
    if was_stitched { expect not second.stdout.contains("stitched") }
    for line in ["rendered a", "rendered b", "stitched a+b", "exported both"] {
      expect first.stdout.count(line) + second.stdout.count(line) <= 1
    }

    both = export("both") else panic("no export")
    expect both.contains(`"0,304 1000,302"`) and both.contains(`"0,302 1000,300"`)
    expect both.ends_with("</svg>\n") and (early_export is none or early_export == both)
  })
}

test "wherever a run was killed, the work of the run that finishes the job survives a power cut" {
  set_time_limit(120s)
  folder = each("out", "maps/2027/out")
  with_service(() => {
    write_file("job.json", small_job)
    one_worker = "job.json {folder} --workers 1 --timeout 10s"
    _ = simulate(only: [:crash], () => run_command(one_worker))
    expect run_command(one_worker).exit_code == 0

    requests = requested().size
    power_loss()
    third = run_command(one_worker)
    expect third.exit_code == 0 and requested().size == requests
    expect not third.stdout.contains("stitched") and not third.stdout.contains("exported")
  })
}

// ## Stopping

test "a signal lets the renders under way finish, and starts no more" {
  (signal, exit_code) = each((unix.SignalKind.int, 130), (:term, 143), (:hup, 129))
  with_service(() => {
    first = start_command(command)
    wait(1500ms)
    first.signal(signal)
    expect first.wait_for_exit(1s) == exit_code and requested().size == 4
    expect first.stdout().ends_with("done: 4/6 sheets, 1/7 edges, 0/3 exports\n")
    expect first.stderr().contains("Run the same command again")

    second = run_command(command)
    expect second.exit_code == 0 and requested().size == 6
    expect not second.stdout.contains("waiting")
  })
}

test "after a signal, a render under way still gets its whole timeout" {
  with_service(() => {
    Peers.script["a"] = [:hang]
    first = start_command("job.json out --workers 2 --timeout 5m")
    wait(500ms)
    first.signal(:term)
    expect first.wait_for_exit(299s) is none
    expect first.wait_for_exit(1s) == 143
    expect first.stdout().ends_with("done: 1/6 sheets, 0/7 edges, 0/3 exports\n")
  })
}

test "a signal lets an export that's being written finish" {
  with_service(() => {
    first = start_command(command)
    wait(500ms)
    set_disk_fault(:stalled("out/exports"))
    wait(5s)
    first.signal(:int)
    wait(1s)
    expect not first.stdout().contains("exported")

    set_disk_fault(:ok)
    expect first.wait_for_exit(1s) == 130 and first.stdout().count("exported") == 1
  })
}

test "a second Ctrl-C quits at once" {
  with_service(() => {
    Peers.script["a"] = [:hang]
    first = start_command(command)
    wait(500ms)
    first.signal(:int)
    expect first.wait_for_exit(2s) is none and first.stderr().contains("stopping")
    first.signal(:int)
    expect first.wait_for_exit(100ms) == 130
    expect run_command(command).exit_code == 0
  })
}

test "whenever it's stopped, the job resumes within the limit and nothing is done twice" {
  signal = each(unix.SignalKind.int, :kill)
  delay = each(0ms, 20ms, 1050ms, 1100ms, 2200ms, 5s, 11s, 13s)
  with_service(() => {
    Peers.script["b"] = [:hang_up]
    Peers.script["c"] = [:crash, :hang]
    first = start_command(command)
    wait(delay)
    first.signal(signal)
    expect first.wait_for_exit(11s) is not none

    second = run_command(command)
    expect second.exit_code == 0 and second.stdout.ends_with(all_done)
    printed = first.stdout() + second.stdout
    work = printed.lines()
      .filter(line => ["rendered", "stitched", "exported"].any(verb => line.starts_with(verb)))
    expect Set.of(work).size == work.size
    if signal is :int { expect work.size == 6 + 7 + 3 }
  })
}

test "a full disk stops the run, which resumes when there's room" {
  with_service(() => {
    first = start_command(command)
    wait(1500ms)
    set_disk_fault(:full)
    expect first.wait_for_exit(2s) == 3

    set_disk_fault(:ok)
    expect run_command(command).stdout.ends_with(all_done)
    expect times_requested("a").size == 1
  })
}

test "a run whose output is closed stops, and keeps what it had rendered" {
  with_service(() => {
    first = start_command(command)
    wait(500ms)
    first.close_output()
    expect first.wait_for_exit(2s) == 3
    expect run_command(command).stdout.ends_with(all_done) and requested().size == 6
  })
}

// That's what Ctrl-C does to `sheets … | tee log`.
test "after a signal that also closes the output, the next run doesn't wait for finished renders" {
  with_service(() => {
    first = start_command("job.json out --workers 2 --timeout 1h")
    wait(500ms)
    first.close_output()
    first.signal(:int)
    expect first.wait_for_exit(2s) == 130

    expect start_command(command).wait_for_exit(5s) == 0 and requested().size == 6
  })
}
