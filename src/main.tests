import server/scenarios

// Runs a scene against the real server, on a simulated network, disk and clock. The scenes are in
// src/scenes/, with a file for each subject.
pub fn with_server(scene: fn()) { scenarios.run(main, scene) }
