// A policy and applications that the tests share.
import ./applications { Application }
import ./checks { Check }
import ./policies { Policy }
import ./requirements { Alternative, Requirement }

pub const check_names: List<Text> = ["passport", "license", "registration", "insurance"]

// Each check reads the document of the same name.
fn priced(name: Str, price: u32) -> (Text, Check) {
  check = Check {
    reads: [name],
    price,
    fix: "Send another {name}.",
    timeout: 10s,
    valid_for: 720h,
    max_calls: 16,
  }

  (name, check)
}

pub fn policy(promise: Duration = 60s) -> Policy {
  Policy {
    promise,
    checks: Map.of_pairs([
      priced("passport", 20),
      priced("license", 50),
      priced("registration", 30),
      priced("insurance", 200),
    ]),
    requirements: [
      Requirement {
        name: "identity",
        any_of: [Alternative { checks: ["passport"] }, Alternative { checks: ["license"] }],
      },
      Requirement {
        name: "vehicle",
        any_of: [
          Alternative { vehicles: ["bicycle"] },
          Alternative { vehicles: ["scooter"], checks: ["license", "registration", "insurance"] },
        ],
      },
    ],
  }
}

pub const all_documents = "passport license registration insurance"

// `documents` is a list of words. Each is a document's name, or NAME=REFERENCE.
pub fn application(
  applicant: Str,
  vehicle: Str,
  documents: Str = all_documents,
  id: Str = "1",
) -> Application {
  var references = Map<Text, Text>()
  for word in documents.words() {
    (name, reference) = word.cut('=')
    references[name] = reference else "good"
  }

  Application { id, applicant, vehicle, documents: references }
}
