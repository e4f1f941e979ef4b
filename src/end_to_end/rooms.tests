// Assigning and forgetting sensors, and keeping the file of rooms safe.
import server/scenarios {
  CommandResult, check_all_or_nothing, check_concurrent, read_file, run_command, write_file,
}
import ../main { with_tool }
import ./helpers {
  Change, acknowledge_command, judged_at, loft, night_log, refused, replace_loft, saved_in, succeed,
}

test "a sensor is in a room from when it's assigned until it's forgotten" with scenarios {
  with_tool(() => {
    expect run_command("assign t-3a7f 'North loft'")
      == CommandResult { stdout: "T-3A7F is in North loft.\n" }
    expect run_command("log night {judged_at("00:20")}").stdout
      == night_log.replace("T-3A7F  (no room)", "T-3A7F  North loft")
    expect run_command("log night {judged_at("00:20")} --rooms other.json").stdout == night_log

    expect run_command("assign T-3A7F Hall")
      == refused("T-3A7F is already in North loft; forget it first")
    expect run_command("forget T-3A7F") == CommandResult { stdout: "T-3A7F is forgotten.\n" }
    expect run_command("forget T-3A7F") == refused("T-3A7F isn't assigned to a room")
    expect run_command("log night {judged_at("00:20")}").stdout == night_log
  })
}

test "each command saves just its own change, in just the file that's named" with scenarios {
  with_tool(() => {
    succeed("assign T-3A7F Loft")
    succeed("assign L-0C21 Cellar")
    succeed("confirm T-91C2 --replaces T-3A7F")
    expected = `{"rooms":{"L-0C21":"Cellar","T-91C2":"Loft"},"replaced_by":{"T-3A7F":"T-91C2"}}`
    expect saved_in("rooms.json") == expected

    expect run_command("confirm T-0001 --replaces T-3A7F").exit_code == 2
    succeed("assign T-0001 Hall --rooms other.json")
    expect saved_in("other.json") == `{"rooms":{"T-0001":"Hall"},"replaced_by":{}}`
    expect saved_in("rooms.json") == expected

    succeed("forget T-91C2")
    expect saved_in("rooms.json") == `{"rooms":{"L-0C21":"Cellar"},"replaced_by":{}}`
  })
}

test "a bad identifier or room is refused" with scenarios {
  with_tool(() => {
    arguments = each("3A7F Loft", "T-3A7F ' '", "T-3A7F 'Loft\nHall'", "T-3A7F")
    expect run_command("assign {arguments}").exit_code == 2
    expect read_file("rooms.json") is none
  })
}

test "a damaged file of rooms is neither used nor overwritten" with scenarios {
  with_tool(() => {
    twice = `{"rooms":{"T-3A7F":"Loft","t-3a7f":"Hall"}}`
    cut_short = `{"rooms": {"T-0001": "Lo`
    damaged = each("", `{"rooms":{"3A7F":"Loft"}}`, `{"name":"some other file"}`, twice, cut_short)
    write_file("rooms.json", damaged)
    outcome = run_command(
      each(
        "assign L-0C21 Cellar",
        "log night {judged_at("00:20")}",
        "incidents night {judged_at("00:20")}",
        acknowledge_command("damage", "00:00:00"),
      )
    )
    expect outcome.exit_code == 2 and outcome.stderr.contains("the file of rooms is damaged")
    expect outcome.stdout == "" and read_file("rooms.json") == damaged
  })
}

test "assign, confirm and forget leave acknowledgments alone" with scenarios {
  with_tool(() => {
    succeed(acknowledge_command("T-0001", "01:00:00"))
    succeed(acknowledge_command("T-0009", "02:00:00"))
    replace_loft()
    succeed("forget T-0009")
    expect saved_in("rooms.json")
      == `{"rooms":{},"replaced_by":{},"acknowledged":`
        + `{"T-0001":"2027-01-05T01:00:00.000Z","T-0009":"2027-01-05T02:00:00.000Z"}}`
  })
}

test "two commands at once act as if one ran after the other" with scenarios {
  with_tool(() => {
    succeed("assign T-3A7F Loft")
    succeed(acknowledge_command("T-3A7F", "00:00:00"))
    check_concurrent(each(Change.all).arguments, each(Change.all).arguments)
  })
}

test "whatever fails, the rooms are the old ones or the new ones" with scenarios {
  with_tool(() => {
    succeed("assign T-3A7F Loft")
    succeed(acknowledge_command("T-3A7F", "00:00:00"))
    check_all_or_nothing(each(Change.all).arguments)
  })
}
