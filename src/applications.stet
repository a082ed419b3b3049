// What a sign-up center sends.
import bytes { Bytes }
import json { Json }

pub type Name = Text where not it.is_blank(), "can't be blank"

// Each document's name, and a reference that the services can fetch it by. A different reference
// is a different document.
pub type Documents = Map<Text, Text>

// A resubmission is a whole application with the same `applicant`. `id` is the sender's own label
// for this submission, which the answers repeat.
pub data Application { id: Name, applicant: Name, vehicle: Name, documents: Documents }
  where documents.all((_, reference) => not reference.is_blank()), "a document can't be blank"

pub Application is Json
pub Application is Bytes

// Says that a courier has left. `id` is the sender's own label for this line.
pub data Departure { id: Name, applicant: Name }
pub Departure is Json
pub Departure is Bytes

// An application in a form that a Set can hold. The order of its documents makes no difference.
pub data Identity { id: Text, applicant: Text, vehicle: Text, documents: List<(Text, Text)> }
pub Identity is Bytes

pub fn Application.identity(self) -> Identity {
  Identity { id: @id, applicant: @applicant, vehicle: @vehicle, documents: in_order(@documents) }
}

pub fn in_order(documents: Documents) -> List<(Text, Text)> {
  documents.map((name, reference) => (name, reference)).sorted()
}

test "an application with a blank name or document is refused" {
  good = `{"id":"1","applicant":"ann","vehicle":"bicycle","documents":{"passport":"p1"}}`
  expect json.decode<Application>(good).documents["passport"] == "p1"
  expect json.try_decode<Application>(good.replace("ann", " ")) is none
  expect json.try_decode<Application>(good.replace("p1", "")) is none
}
