// These tests run the real main on a simulated machine.
import server/scenarios { CommandResult, run_command }

with scenarios

test "a job that can't be used is refused, with the reason" {
  files: [(Str, [u8])] = [
    ("typo", `{"region":"vale","sheets":[],"exports":[],"export":[]}`),
    ("path", `{"region":"vale","sheets":[{"name":"../a","column":0,"row":0}],"exports":[]}`),
    ("unknown", `{"region":"vale","sheets":[],"exports":[{"name":"x","sheets":["a"]}]}`),
  ]
  (file, reason) = each(
    ("missing", "no such file"),
    ("typo", "export"),
    ("path", "must be 1 to 100 letters"),
    ("unknown", "export x needs a, which isn't a sheet"),
  )
  scenarios.run(main, autostart: false, files: files, () => {
    run = run_command(file)
    expect run.exit_code == 2
    expect run.stderr.contains(reason)
  })
}
