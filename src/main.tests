// The tests in scenes/ run the real server on a simulated network, disk and clock. There's a file
// for each subject, and scenes/office.tests has the helpers that they share.
import server/scenarios

pub fn with_server(scene: fn()) {
  scenarios.run(main, settings: ["ADMIN_NAME=admin", "ADMIN_PASSWORD=admin password"], scene)
}
