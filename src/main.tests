// These tests run the real main on a simulated machine.
import server/scenarios { CommandResult, check_all_or_nothing, read_file, run_command }

fn with_map(scene: fn()) {
  scenarios.run(main, autostart: false, files: [("map", "A A B C\n"), ("blank", ".\n")], scene)
}

fn with_registry(scene: fn()) {
  with_map(() => {
    expect run_command("init land map") == CommandResult {}
    scene()
  })
}

fn failure(exit_code: u8, message: Str) -> CommandResult {
  CommandResult { exit_code, stderr: "parcels: {message}\n" }
}

test "a new registry has the map's parcels" with scenarios {
  with_registry(() => {
    expect run_command("map land") == CommandResult { stdout: "A  A  B  C\n" }
    expect run_command("show land").stdout.lines() == [
      `{"name":"A","squares":[[0,0],[1,0]],"restrictions":[]}`,
      `{"name":"B","squares":[[2,0]],"restrictions":[]}`,
      `{"name":"C","squares":[[3,0]],"restrictions":[]}`,
    ]
    expect run_command("pending land") == CommandResult {}
    expect run_command("history land") == CommandResult {}
  })
}

test "mistakes are explained, and no registry is overwritten" with scenarios {
  with_registry(() => {
    before = read_file("land")
    expect run_command("init land map").exit_code == 2 and read_file("land") == before
    expect run_command("init other blank") == failure(2, "the map can't be used: it has no parcels")
    expect run_command("map other") == failure(2, `"other": no such file or folder`)
    expect run_command("map map") == failure(2, "the registry is damaged at line 1")
    expect run_command("show land X") == failure(1, "there's no parcel X")
  })
}

test "whatever fails, a registry is created whole or not at all" with scenarios {
  with_map(() => check_all_or_nothing("init land map", reads: ["map land"]))
}
