// Helpers that run the real main on a simulated machine.
import server/scenarios
import ./main as tool

pub fn with_tool(scene: fn()) { scenarios.run(tool.main, autostart: false, scene) }
