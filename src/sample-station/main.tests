import server/scenarios { read_file, run_command }

test "it makes a station, and won't add to one that's there" with scenarios {
  scenarios.run(main, autostart: false, () => {
    expect run_command("peak --past 1 --live 0").exit_code == 0
    hits = read_file("peak/hits/G.txt") else panic("each detector has a file")
    expect hits.lines().size > 1000

    expect run_command("peak --past 1 --live 0").exit_code == 1
    expect read_file("peak/hits/G.txt") == hits
  })
}
