// Starts the real main for the tests in scenes/. It runs on a simulated network and clock, so a
// wait takes no time and a race can be repeated.
import server/scenarios { checkpoint, start }
import ./scenes/helpers/maps { MapJson }

const arguments: List<Text> = ["--listen", "127.0.0.1:8090", "--map", "map.json"]

pub fn with_server(map: MapJson, scenario: fn()) {
  scenarios.run(
    main,
    settings: arguments.map(text => text[..]),
    files: [("map.json", map.text())],
    scenario,
  )
}

// The server has to exit with 2 on this map file, and log the message but none of `unlogged`.
pub fn expect_refused(map_text: Str, message: Str, unlogged: [Str] = []) {
  scenarios.run(main, autostart: false, files: [("map.json", map_text)], () => {
    since = checkpoint()
    start(arguments)
    expect since.exit_codes() == [2]
    expect since.was_logged(message)
    for other in unlogged { expect not since.was_logged(other) }
  })
}
