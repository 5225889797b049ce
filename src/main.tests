// A scene is a test that runs the real server on a simulated network, disk and clock. The scenes
// are in scenes/, with a file for each subject. They start the server here, where `main` can be
// named.
import server/scenarios
import ./scenes/helpers { operator_token }

// Runs a scene on a new server. A daily limit that isn't given isn't set, and `saved` is the files
// that its data folder starts with.
pub fn with_server(
  shop_limit: Int? = none,
  insurer_limit: Int? = none,
  saved: [(Str, [u8])] = [],
  autostart: Bool = true,
  scene: fn(),
) {
  var settings: List<Text> = ["OPERATOR_TOKENS=operator:{operator_token}"]
  if shop_limit is some(limit) { settings.push("SHOP_DAILY_LIMIT={limit}") }
  if insurer_limit is some(limit) { settings.push("INSURER_DAILY_LIMIT={limit}") }

  paths = saved.map(((name, _)) => "data/{name}")
  files = List.filled_by(paths.size, i => (paths[i][..], saved[i].1))
  scenarios.run(main, autostart: autostart, settings: settings, files: files, scene)
}
