// These tests run the real main against a fake service, on a simulated network, disk and clock.
import server/scenarios { Peers, peer_address, read_file, run_command, write_file }
import ./fake_service { Service }

with scenarios, Peers = Service {}

const command = "job.json out --workers 2 --attempts 3 --timeout 10s"

fn with_service(story: fn()) {
  variables: [Str] = ["RENDER_URL={peer_address("render")}"]
  scenarios.run(
    main,
    autostart: false,
    settings: variables,
    files: [("job.json", fake_service.job)],
    story,
  )
}

fn export(name: Str) -> Text? { read_file("out/exports/{name}.svg") }
fn requested() -> List<Text> { Peers.requests.map(((sheet, _)) => sheet) }

test "a job is rendered two at a time, and stitched as neighbors finish" {
  with_service(() => {
    run = run_command(command)
    expect run.exit_code == 0 and run.stderr == ""
    expect run.stdout.ends_with("done: 6/6 sheets, 7/7 edges, 3/3 exports\n")
    expect requested().sorted() == ["a", "b", "c", "d", "e", "f"] and Peers.most_at_once == 2
    expect run.stdout.cut_text("rendered e").0.contains("stitched a+b: 1 joined\n")

    east = export("east") else panic("no export")
    expect east.contains(`"604,0 602,1000"`) and east.contains(`"602,0 600,1000"`)
  })
}

test "a refused sheet blocks only its own edges and exports" {
  with_service(() => {
    Peers.script["b"] = [:refuse]
    run = run_command(command)
    expect run.exit_code == 1 and requested().size == 6
    expect run.stdout.contains("gave up on b (attempt 1 of 3): status 422: no survey\n")
    expect run.stdout.ends_with(
      "export west is blocked by b\ndone: 5/6 sheets, 4/7 edges, 2/3 exports\n"
    )
    expect export("west") is none and export("east") is not none and export("south") is not none
  })
}

test "a job that can't be used is refused, with the reason" {
  (job, reason) = each(
    (`{"region":"vale","sheets":[],"exports":[],"export":[]}`, "export"),
    (
      `{"region":"vale","sheets":[{"name":"../a","column":0,"row":0}],"exports":[]}`,
      "must be 1 to 100 letters",
    ),
    (
      `{"region":"vale","sheets":[],"exports":[{"name":"x","sheets":["a"]}]}`,
      "export x needs a, which isn't a sheet",
    ),
  )
  with_service(() => {
    write_file("job.json", job)
    run = run_command(command)
    expect run.exit_code == 2 and run.stderr.contains(reason)
    expect run_command("missing.json out").stderr.contains("no such file")
  })
}
