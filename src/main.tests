// Runs the real main on a simulated machine. The tests that do so are in scenes/, a file for each
// subject, and what they share is in scenes/helpers/.
import server/scenarios

pub fn with_machine(scene: fn()) { scenarios.run(main, autostart: false, scene) }
