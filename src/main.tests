// Runs the real main on a simulated network, disk and clock, for the tests in scenes/.
import tasks
import server/scenarios
import server/slots

const flags: List<Text> = ["--listen", "127.0.0.1:8090"]

pub fn with_server(scenario: fn()) { scenarios.run(main, settings: flags, scenario) }

// Both turns at proposals are taken after 10 seconds, and held for 55.
pub fn with_busy_server(scenario: fn()) {
  scenarios.run(main_with_studies, settings: flags, scenario)
}

// Work takes no time in a scene, so this stands in for other visitors' large proposals.
fn hold_the_studies() {
  _ = tasks.sleep(10s)
  _ = tasks.map_index(2, _ => slots.run_when_free("studies", () => 2, 1s, () => tasks.sleep(55s)))
}

// This can't call main, which would get turns of its own.
fn main_with_studies() -> u8 {
  options = cli.read<Options>("xray") catch _ { return 2 }
  with saved_state.Store = database.open_in("data", saved_state.Options {}) {
    database.upkeep().run(() => {
      _ = tasks.all(() => run_listener(options.listen), hold_the_studies)
    })
  } catch _ {
    return 1
  }

  0
}
