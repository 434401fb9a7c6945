// These tests run the real main on a simulated machine.
import server/scenarios { CommandResult, run_command }

const small: Str = embed "../test/small.json"
const small_plan: Str = embed "../test/small.out"
const noon: Str = embed "../test/noon.json"
const noon_plan: Str = embed "../test/noon.out"
const lunch: Str = embed "../test/lunch.json"
const lunch_plan: Str = embed "../test/lunch.out"

fn with_tool(scene: fn()) {
  scenarios.run(main, autostart: false, files: [("small.json", small)], scene)
}

fn refusal(exit_code: u8, message: Str) -> CommandResult {
  CommandResult { exit_code, stderr: "clean-room: {message}\n" }
}

test "a hotel is read from a file or from standard input" with scenarios {
  with_tool(() => {
    expect run_command("small.json") == CommandResult { stdout: small_plan }
    expect run_command("", input: small) == CommandResult { stdout: small_plan }
    expect run_command("", input: `{"now": "9:00", "rooms": []}`)
      == CommandResult { stdout: "Desk at 09:00\n" }
  })
}

test "the hotel at noon gets the plan in test/noon.out" with scenarios {
  with_tool(() => expect run_command("", input: noon) == CommandResult { stdout: noon_plan })
}

test "the hotel with a lunch and a change of shift gets the plan in test/lunch.out" with scenarios {
  with_tool(() => expect run_command("", input: lunch) == CommandResult { stdout: lunch_plan })
}

test "a room with an inspection time is ready, and is passed over on a list" with scenarios {
  with_tool(() => {
    input = noon.replace(`"ready"`, `{"inspected": "09:30"}`).replace(`["203"]`, `["102", "203"]`)
    expect run_command("", input: input) == CommandResult { stdout: noon_plan }
  })
}

test "a VIP is marked at the desk, with their true arrival time" with scenarios {
  with_tool(() => {
    input = `
      {"now": "12:00",
       "rooms": [{"number": "101", "floor": 1, "state": "ready"}],
       "parties": [{"name": "Ito", "arrival": "11:50", "is_here": true, "is_vip": true},
                   {"name": "Roy", "arrival": "12:10", "is_vip": true},
                   {"name": "Silva", "arrival": "12:20", "is_vip": false}]}
      `
    expect run_command("", input: input).stdout.trim_end() == """
      Desk at 12:00
        Ito (VIP)  here 11:50  101  give the key
        Roy (VIP)  due 12:10   -    no room left
        Silva      due 12:20   -    no room left
      """
  })
}

test "the desk is told of each promise that can't be kept" with scenarios {
  with_tool(() => {
    (from, to, line) = each(
      (`"promised": "13:30"`, `"promised": "12:50"`, "promised 12:50, LATE by 10 min"),
      (`"room": "301"`, `"room": "101"`, "no room left promised 13:30, BROKEN"),
      (`["accessible"]`, `["pool"]`, "no room suits promised 13:00, BROKEN"),
    )

    stdout = run_command("", input: noon.replace(from, to)).stdout
    expect stdout.words().list().join(" ").contains(line)
  })
}

test "the desk is told of a key, an overdue inspection, and both reasons for having no room"
    with scenarios {
  input = `
    {"now": "12:00",
     "rooms": [{"number": "101", "floor": 1, "state": "ready", "features": ["king", "view"]},
               {"number": "102", "floor": 1, "state": "ready", "features": ["king"]},
               {"number": "103", "floor": 1, "state": {"cleaned": "11:00"}, "features": ["twin"]},
               {"number": "104", "floor": 1, "state": "unavailable", "features": ["suite"]}],
     "parties": [{"name": "Ito", "arrival": "11:30", "is_here": true, "needs": ["king"]},
                 {"name": "Roy", "arrival": "11:40", "is_here": true, "needs": ["twin"]},
                 {"name": "Silva", "arrival": "11:45", "is_here": true, "needs": ["suite"]},
                 {"name": "Lee", "arrival": "14:00", "promised": "14:00", "needs": ["pool"]}]}
    `
  scenarios.run(main, autostart: false, files: [("hotel.json", input)], () => {
    result = run_command("hotel.json")
    expect result.exit_code == 0 and result.stdout.trim_end() == """
      Desk at 12:00
        Ito    here 11:30  102  give the key
        Roy    here 11:40  103  ready 12:01, wait 1 min
        Silva  here 11:45  -    no room left
        Lee    due 14:00   -    no room suits            promised 14:00, BROKEN
      """
  })
}

test "a policy is read, and its times can run past midnight" with scenarios {
  with_tool(() => {
    input = `
      {"now": "23:45",
       "rooms": [{"number": "201", "floor": 2, "state": "dirty"}],
       "parties": [{"name": "Ito", "arrival": "23:40", "is_here": true, "promised": "24:40"}],
       "attendants": [{"name": "Ana", "floor": 1, "work_minutes_left": 60}],
       "policy": {"inspection_minutes": 15, "floor_change_minutes": 10}}
      `
    result = run_command("", input: input)
    expect result.exit_code == 0 and result.stdout.trim_end() == """
      Desk at 23:45
        Ito  here 23:40  201  ready 24:40, wait 55 min  promised 24:40, kept

      Ana: 40 of 60 min
        23:55-24:25  201  go to floor 2
      """
  })
}

test "a misspelled field and a missing file are each named" with scenarios {
  with_tool(() => {
    input = `
      {"now": "12:00",
       "rooms": [{"number": "101", "floor": 1, "state": "ready"}],
       "parties": [{"name": "Ito", "arrival": "13:00", "promissed": "13:00"}]}
      `
    expect run_command("", input: input)
      == refusal(1, `"parties[0]": line 3: promissed isn't allowed here. Did you mean promised?`)
    expect run_command("missing.json") == refusal(2, `"missing.json": no such file or folder`)
  })
}

test "bad input is refused, with a reason" with scenarios {
  with_tool(() => {
    expect run_command("x") == refusal(2, `"x": no such file or folder`)
    expect run_command("", input: small.replace("12:00", "noon"))
      == refusal(1, `"now": must be a time from 00:00 to 47:59`)
    expect run_command("", input: small.replace("Roy", "Ito"))
      == refusal(1, "there are two parties named Ito")
    expect run_command("", input: small.replace("promised", "promise")).exit_code == 1
  })
}

test "a room that was inspected later than now is refused, and named" with scenarios {
  with_tool(() => {
    input = `
      {"now": "13:15",
       "rooms": [{"number": "101", "floor": 1, "state": "dirty"},
                 {"number": "207", "floor": 2, "state": {"inspected": "13:16"}}],
       "parties": [{"name": "Ito", "arrival": "13:05", "is_here": true}]}
      `
    expect run_command("", input: input)
      == refusal(1, "room 207 was inspected at a time that hasn't come")
    expect run_command("", input: input.replace("13:16", "13:15")).exit_code == 0
  })
}

test "a shift that contradicts itself is refused, and its attendant is named" with scenarios {
  with_tool(() => {
    (name, fields, message) = each(
      ("Ana", `"starts": "12:01"`, "Ana has an unfinished room, but starts later"),
      ("Ben", `"starts": "17:00", "ends": "16:00"`, "Ben's shift ends before it starts"),
      (
        "Ben",
        `"breaks": [{"minutes": 30, "earliest": "13:00", "latest": "12:00"}]`,
        "Ben has a break whose latest is before its earliest",
      ),
      (
        "Ben",
        `"breaks": [{"minutes": 30, "earliest": "13:00"}, {"minutes": 15, "earliest": "13:29"}]`,
        "Ben has a break that could run into the next one",
      ),
      (
        "Ben",
        `"ends": "13:29", "breaks": [{"minutes": 30, "earliest": "13:00"}]`,
        "Ben has a break that could run past the end of the shift",
      ),
    )

    input = small.replace("\"{name}\",", "\"{name}\", {fields},")
    expect run_command("", input: input) == refusal(1, message)
  })
}

test "a name can't put control characters on the screen" with scenarios {
  with_tool(() => {
    result = run_command("", input: small.replace(each("Ito", "Ana", "102"), `x\u001b\nx`))
    expect result.exit_code == 0 and not result.stdout.has(0x1b)
    expect result.stdout.lines().size == small_plan.lines().size
  })
}

test "damaged input is planned or refused" (position: u16, new_byte: u8?) {
  var input = copy small.bytes
  index = Int(position) % input.size
  if new_byte is some(byte) { input[index] = byte } else { input.truncate(index) }
  hotel = json.decode_strict<Hotel>(input) catch _ { return }
  plan = planner.plan(hotel) catch _ { return }
  expect report.render(hotel, plan).starts_with("Desk at")
}
