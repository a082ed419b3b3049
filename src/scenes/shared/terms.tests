// The policies that the scenes run under.
import json { Json }
import server/scenarios { peer_address, read_file, write_file }

const demo_file: [u8] = embed "../../../demo/policy.json"

// The demo's policy, with the bureau as its services.
pub fn demo_policy() -> Text {
  demo_file.utf8_lossy().replace("http://127.0.0.1:8741", peer_address("bureau"))
}

// A policy with a promise of a minute, for scenes that make no call. Each check reads the document
// of the same name. `requirements` are JSON.
pub fn plain_policy(prices: [(Str, Int)], requirements: [Str]) -> Text {
  checks = Map.of(prices, ((name, cents)) => (copy name, plain_check(name, cents)))
  json.object()
    .put("answer_within_seconds", 60)
    .put("checks", checks)
    .put("requirements", requirements.map(tree))
    .finish()
}

pub fn plain_check(name: Str, cents: Int) -> json.Tree {
  check = json.object()
    .put("url", "http://127.0.0.1:8741/{name}")
    .put("reads", [name])
    .put("price_cents", cents)
    .put("fix", "Send a current {name}.")
  tree(check.finish())
}

pub fn tree(text: Str) -> json.Tree { json.Tree.read_json(text) else panic("it isn't JSON") }

pub fn edit_policy(change: fn(edit json.Tree) -> Bool) {
  var policy = tree(read_file("policy.json") else panic("there's no policy"))
  expect change(edit policy)
  write_file("policy.json", policy.json())
}

// Sets one field of the policy file, such as "checks.passport.valid_days".
pub fn set_term<T: Json>(path: Str, value: T) {
  edit_policy(policy => policy.put_at(path.split('.').list(), tree(json.encode(value))))
}

// The promise is a minute, and renewals come seven days ahead.
pub fn turn_on_renewals() {
  set_term("answer_within_seconds", 60)
  set_term("renew_before_seconds", 604_800)
}
