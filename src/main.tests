// The tests of the whole program are in scenes/, with a file for each subject. They run the real
// main against fake services, on a simulated machine.
import server/scenarios

pub fn with_policy(policy: Str, scene: fn()) {
  scenarios.run(main, autostart: false, files: [("policy.json", policy)], scene)
}
