// These tests run the real main on a simulated machine.
import exec
import random
import tasks
import server/scenarios {
  CommandResult, becomes_true, check_all_or_nothing, power_loss, read_file, run_command,
  start_command, write_file,
}
import ./filings { Filing }
import ./model { Model, Planned }
import ./samples { merge, restrict, split }

// What the fake reviewer does, and has done, for each filing's id.
shared type Board {
  delays: Map<Text, Duration> = Map(),
  rejects: Set<Text> = Set(),
  outages: Map<Text, Int> = Map(),  // how many more reviews will end with no verdict
  log: List<Text> = [],
  briefs: Map<Text, Text> = Map(),  // what its last review was given to read
}

port Reviews {
  begin(id: Str, brief: Str) -> Duration
  end(id: Str) -> Text
}

Board is Reviews {
  fn begin(edit self, id: Str, brief: Str) -> Duration {
    @briefs[id] = brief
    @log.push("+{id}")
    @delays.get(id) else 1m
  }

  fn end(edit self, id: Str) -> Text {
    @log.push("-{id}")
    if edit @outages.get(id) is some(left) and left > 0 {
      left -= 1
      return "service unavailable"
    }

    if @rejects.has(id) { "reject no road" } else { "accept" }
  }
}

with Reviews = Board {}

fn fake_reviewer() -> u8 {
  input = io.read_stdin() catch _ { return 1 }
  brief = json.decode<reviewer.Brief>(input) catch _ { return 1 }
  if tasks.sleep(Reviews.begin(brief.filing.id(), input.utf8_lossy())) is not :woke { return 1 }
  Console.print(Reviews.end(brief.filing.id()))
  0
}

fn with_map(scene: fn()) {
  files: [(Str, [u8])] = [("map", "A A B C\n"), ("blank", ".\n")]
  scenarios.run(main, autostart: false, files: files, other_programs: _ => fake_reviewer(), scene)
}

fn with_registry(scene: fn()) {
  with_map(() => {
    expect run_command("init land map") == CommandResult {}
    scene()
  })
}

fn failure(exit_code: u8, message: Str) -> CommandResult {
  CommandResult { exit_code, stderr: "parcels: {message}\n" }
}

test "a new registry has the map's parcels" with scenarios {
  with_registry(() => {
    expect run_command("map land") == CommandResult { stdout: "A  A  B  C\n" }
    expect run_command("show land").stdout.lines() == [
      `{"name":"A","squares":[[0,0],[1,0]],"restrictions":[]}`,
      `{"name":"B","squares":[[2,0]],"restrictions":[]}`,
      `{"name":"C","squares":[[3,0]],"restrictions":[]}`,
    ]
    expect run_command("pending land") == CommandResult {}
    expect run_command("history land") == CommandResult {}
  })
}

test "mistakes are explained, and no registry is overwritten" with scenarios {
  with_registry(() => {
    before = read_file("land")
    expect run_command("init land map").exit_code == 2 and read_file("land") == before
    expect run_command("init other blank") == failure(2, "the map can't be used: it has no parcels")
    expect run_command("map other") == failure(2, `"other": no such file or folder`)
    expect run_command("map map") == failure(2, "the registry is damaged at line 1")
    expect run_command("show land X") == failure(1, "there's no parcel X")
  })
}

test "whatever fails, a registry is created whole or not at all" with scenarios {
  with_map(() => check_all_or_nothing("init land map", reads: ["map land"]))
}

const work_command = "work land --reviewer review"

fn as_input(filed: [Filing]) -> Text { filed.map(filing => "{json.encode(filing)}\n").join("") }

fn work_on(filed: [Filing], options: Str = "") -> CommandResult {
  run_command("{work_command} {options}".trim(), input: as_input(filed))
}

// Shortens each notice to its id and its event.
fn events(output: Str) -> List<Text> {
  output.lines().map(line => {
    notice = json.decode<notices.Notice>(line) catch e { panic("{e}") }
    "{notice.id else "-"} {notice.event.name}"
  })
}

fn split_a() -> Filing { split("S", "A", [("W", "0"), ("E", "1")]) }

// A restriction, a split, a merger across the old border, and a filing that's unrelated to them.
fn story() -> List<Filing> {
  [restrict("R", "A"), split_a(), merge("M", "E B", "N"), restrict("U", "C")]
}

test "unrelated filings are reviewed together, and the rest in order" with scenarios {
  with_registry(() => {
    Reviews.delays["U"] = 150s
    worked = work_on(story())
    expect worked.exit_code == 0 and worked.stderr == ""
    expect Reviews.log[..2].sorted() == ["+R", "+U"]
    expect Reviews.log[2..] == ["-R", "+S", "-S", "+M", "-U", "-M"]
    expect run_command("map land").stdout == "W  N  N  C\n"
    expect run_command("show land N").stdout.trim()
      == `{"name":"N","from":{"filing":"M","parcels":["E","B"]},"squares":[[1,0],[2,0]],"restrictions":[{"filing":"R","restriction":"terms of R","only_on":[[1,0]]}]}`
    expect run_command("show land A")
      == failure(1, "parcel A no longer exists: filing S replaced it with W, E")
    expect run_command("history land").stdout.lines()
      == worked.stdout.lines().filter(line => not line.contains("reviewing"))
  })
}

test "a merger's reviewer reads the restrictions of every parcel in it" with scenarios {
  with_registry(() => {
    expect work_on([restrict("R", "A"), split_a(), merge("M", "B E", "N")]).exit_code == 0
    expect Reviews.briefs["M"].trim()
      == `{"filing":{"type":"merge","id":"M","parcels":["B","E"],"into":"N"},"parcels":[`
        + `{"name":"B","squares":[[2,0]],"restrictions":[]},`
        + `{"name":"E","from":{"filing":"S","parcels":["A"]},"squares":[[1,0]],`
        + `"restrictions":[{"filing":"R","restriction":"terms of R"}]}]}`
  })
}

test "no more reviews run at once than --jobs allows" with scenarios {
  with_registry(() => {
    Reviews.delays["2"] = 1h
    filed = [restrict("1", "A"), restrict("2", "B"), restrict("3", "C")]
    expect work_on(filed, "--jobs 2").exit_code == 0
    expect Reviews.log[2..] == ["-1", "+3", "-3", "-2"]
  })
}

test "a rejected split's dependents are returned without a review" with scenarios {
  with_registry(() => {
    Reviews.rejects.add("S")
    worked = work_on([split_a(), merge("M", "E B", "N"), restrict("R", "N")])
    expect worked.exit_code == 0 and Reviews.log == ["+S", "-S"]
    expect events(worked.stdout).last_items(3) == ["S rejected", "M returned", "R returned"]
    expect run_command("map land").stdout == "A  A  B  C\n"
  })
}

test "a filing whose name has been taken is returned at once, and frees its ground" with scenarios {
  with_registry(() => {
    filed = [
      split_a(),
      merge("Stuck", "W Typo", "N"),
      merge("Clash", "B C", "W"),
      restrict("R", "B"),
    ]
    expect outcomes(work_on(filed).stdout) == ["S accepted", "Clash returned", "R accepted"]
    expect events(run_command("pending land").stdout) == ["Stuck parked"]
  })
}

test "a split that doesn't fit its new parcel is returned as soon as that exists" with scenarios {
  with_registry(() => {
    misfit = split("Misfit", "W", [("X", "0"), ("Y", "1")])
    filed = [split_a(), merge("Stuck", "W Typo", "N"), misfit, restrict("R", "X")]
    expect outcomes(work_on(filed).stdout) == ["S accepted", "Misfit returned", "R returned"]
  })
}

// The first version wrote this. It kept Clash and Gone open after S had taken their name.
const first_version_registry = [
  `e5dba71e {"map":"A A B C\n"}`,
  `a4f0fdb5 [{"received":{"type":"split","id":"S","parcel":"A","into":{"W":[[0,0]],"E":[[1,0]]}}},{"received":{"type":"merge","id":"Stuck","parcels":["W","Typo"],"into":"N"}},{"received":{"type":"merge","id":"Clash","parcels":["B","C"],"into":"W"}},{"received":{"type":"merge","id":"Gone","parcels":["B","C"],"into":"W"}},{"received":{"type":"restrict","id":"R","parcel":"B","restriction":"t"}}]`,
  `5aa56dee [{"accepted":"S"}]`,
  `606af87d [{"withdrawn":"Gone"}]`,
]

test "an old registry keeps its history, and the worker returns what it left open" with scenarios {
  with_map(() => {
    write_file("land", first_version_registry.join("\n") + "\n")
    before = events(run_command("history land").stdout)
    expect before[..5] == ["S queued", "Stuck parked", "Clash held", "Gone held", "R held"]
    expect before[5..] == ["S accepted", "Gone withdrawn"]

    expect outcomes(work_on([]).stdout) == ["Clash returned", "R accepted"]
    expect events(run_command("history land").stdout)
      == before + ["Clash returned", "R queued", "R accepted"]
  })
}

test "a parked filing waits for a later run" with scenarios {
  with_registry(() => {
    parked = `{"id":"R","event":"parked","missing":["W"]}` + "\n"
    expect work_on([restrict("R", "W")])
      == CommandResult { stdout: parked, stderr: "parcels: filings still parked or held: 1\n" }
    expect run_command("pending land").stdout == parked
    expect events(work_on([split_a()]).stdout).last() == "R accepted"
  })
}

test "filings are handled as they arrive, by one worker at a time" with scenarios {
  with_registry(() => {
    running = start_command(work_command)
    running.type_text(as_input([split_a()]))
    expect becomes_true(2m, () => events(running.stdout()).has("S accepted"))
    expect run_command("map land").stdout == "W  E  B  C\n"
    expect work_on([]) == failure(2, "another worker is using this registry")

    running.type_text("nonsense\n" + as_input([restrict("R", "W")]))
    running.close_input()
    expect running.wait_for_exit(2m) == 1
    expect events(running.stdout())[3..] == ["- refused", "R queued", "R reviewing", "R accepted"]
  })
}

test "a review that was interrupted is done by the next run" with scenarios {
  with_registry(() => {
    running = start_command(work_command)
    running.type_text(as_input([split_a()]))
    expect becomes_true(1s, () => Reviews.log == ["+S"])
    running.signal(each(:term, :kill))
    expect running.wait_for_exit(1m) is not none
    expect events(work_on([]).stdout) == ["S reviewing", "S accepted"]
    expect Reviews.log == ["+S", "+S", "-S"]
  })
}

test "a missing reviewer is reported before any filing is taken" with scenarios {
  with_registry(() => {
    Exec.only_scripts = true
    expect work_on(story())
      == failure(2, "the reviewer can't be run: review: no such file or folder")
  })
}

test "a review with no verdict is tried again, and nothing passes it" with scenarios {
  with_registry(() => {
    Reviews.outages["1"] = 2
    expect work_on([restrict("1", "A"), restrict("2", "A")]).exit_code == 0
    expect Reviews.log == ["+1", "-1", "+1", "-1", "+1", "-1", "+2", "-2"]
  })
}

test "once the input has ended, a review that keeps failing is left for the next run"
    with scenarios {
  with_registry(() => {
    Reviews.outages["1"] = 3
    worked = work_on([restrict("1", "A"), restrict("2", "A")])
    expect worked.exit_code == 1
    expect worked.stderr.lines().last_items(3) == [
      "parcels: the review of 1 failed: it printed neither accept nor reject; leaving it for the next run",
      "parcels: filings whose review failed: 1",
      "parcels: filings still parked or held: 1",
    ]
    expect events(run_command("pending land").stdout) == ["1 queued", "2 held"]
    expect events(work_on([]).stdout).last() == "2 accepted"
  })
}

test "while the input is open, the worker outlasts an outage" with scenarios {
  with_registry(() => {
    Reviews.outages["S"] = 10
    running = start_command(work_command)
    running.type_text(as_input([split_a()]))
    _ = tasks.sleep(1h)
    expect events(running.stdout()).last() == "S accepted"
  })
}

test "reviews that keep timing out don't keep a later filing from its own" with scenarios {
  with_registry(() => {
    for id in ["1", "2"] { Reviews.delays[id] = 24h }
    running = start_command("{work_command} --jobs 1 --timeout 2m")
    running.type_text(as_input([restrict("1", "A"), restrict("2", "B"), restrict("3", "C")]))
    _ = tasks.sleep(1h)
    expect outcomes(running.stdout()) == ["3 accepted"]
  })
}

test "a review that runs past --timeout is stopped" with scenarios {
  with_registry(() => {
    worked = work_on([split_a()], "--timeout 10s")
    expect worked.exit_code == 1 and worked.stderr.contains("it timed out")
    expect Reviews.log == ["+S", "+S", "+S"]
  })
}

fn outcomes(output: Str) -> List<Text> {
  events(output).filter(event => event.cut(' ').1 is some("accepted" | "rejected" | "returned"))
}

test "whatever fails, what was reported stands, and each filing ends once" with scenarios {
  set_time_limit(120s)
  with_registry(() => {
    Reviews.rejects.add("M")
    filed = story() + [restrict("RN", "N")]
    interrupted = simulate(() => work_on(filed))

    // A notice that was cut off in the middle wasn't reported.
    reported = interrupted.stdout.cut_last('\n')
    history = run_command("history land").stdout.lines().map(line => Text(line))
    if reported.1 is not none {
      for line in reported.0.lines() { expect line.contains("reviewing") or history.has(line) }
    }

    expect work_on(filed).exit_code == 0
    power_loss()
    ended = outcomes(run_command("history land").stdout)
    expect ended.count(event => event == "U accepted") == 1
    expect ended.filter(event => event != "U accepted")
      == ["R accepted", "S accepted", "M rejected", "RN returned"]
    expect run_command("map land").stdout == "W  E  B  C\n"
  })
}

test "a report survives a power cut that comes right after it" with scenarios {
  with_registry(() => {
    running = start_command(work_command)
    running.type_text(as_input([split_a()]))
    awaited = each("S queued", "S accepted")
    expect becomes_true(2m, () => events(running.stdout()).has(awaited))
    power_loss()
    expect events(run_command("history land").stdout).last() == awaited
  })
}

test "with reviews of any length, the worker ends as one filing at a time would" (seed: u64)
    with scenarios {
  set_time_limit(120s)
  var rng = random.new(seed), serial = Model.new(), expected = List<Text>()
  planned = model.plan(edit rng, 12)
  for Planned { filing, is_approved } in planned {
    id = Text(filing.id())
    Reviews.delays[id] = 1s * rng.below(5)
    Reviews.outages[id] = rng.below(3) * rng.below(2)
    if not is_approved { Reviews.rejects.add(id) }
    if not serial.allows(filing) {
      expected.push("{id} returned")
    } else if is_approved {
      _ = serial.apply(filing)
      expected.push("{id} accepted")
    } else {
      expected.push("{id} rejected")
    }
  }

  jobs = 1 + rng.below(4)
  with_map(() => {
    write_file("map", model.map_text)
    expect run_command("init land map").exit_code == 0
    worked = work_on(planned.map(each_one => each_one.filing), "--jobs {jobs}")
    expect worked.exit_code == 0 and outcomes(worked.stdout).sorted() == expected.sorted()
    expect run_command("map land").stdout.trim() == serial.plots.map(plot => plot.parcel).join("  ")
  })
}
