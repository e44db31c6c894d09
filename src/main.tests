// Lets the tests in src/scenes run the real main, on a simulated network, disk and clock.
import server/scenarios

// Each setting is a flag, or a variable as "NAME=value".
pub fn run_main(settings: [Text], scene: fn()) {
  scenarios.run(main, settings: settings.map(setting => setting[..]), scene)
}
