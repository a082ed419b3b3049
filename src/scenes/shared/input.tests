// Lines of input, each with its newline.
import json
import /src/samples

pub const scooter_papers = "selfie license registration insurance"
pub const both_papers = "selfie passport license"

// `papers` is a list of words. Each is a document's name, or NAME=REFERENCE, and a later one takes
// the place of an earlier. `left` is that field's JSON, if the line is to have it.
pub fn application(
  applicant: Str,
  vehicle: Str,
  papers: Str = scooter_papers,
  id: Str = "1",
  left: Str? = none,
) -> Text {
  var line = json.object().put("id", id).put("applicant", applicant)
  if left is some(value) {
    line = line.put("left", json.Tree.read_json(value) else panic("it isn't JSON"))
  }

  documents = samples.application(applicant, vehicle, papers).documents
  line.put("vehicle", vehicle).put("documents", documents).finish() + "\n"
}

pub fn departure(applicant: Str, id: Str = "9") -> Text {
  json.object().put("id", id).put("applicant", applicant).put("left", true).finish() + "\n"
}

pub const ann = application("ann", "bicycle", "passport selfie", id: "a1")

// Bob has every paper.
pub fn bob(id: Str, insurance: Str = "good", vehicle: Str = "scooter") -> Text {
  application("bob", vehicle, "passport {scooter_papers} insurance={insurance}", id)
}

pub fn cyclists(group: Str, count: Int, papers: Str = both_papers) -> List<Text> {
  List.filled_by(count, n => application("{group} {n}", "bicycle", papers))
}

// ## Odd lines, written out

pub const null_insurance =
  `{"id":"1","applicant":"bob","vehicle":"scooter","documents":{"insurance":null}}` + "\n"

pub const null_passport =
  `{"id":"1","applicant":"bob","vehicle":"bicycle","documents":{"passport":null}}` + "\n"

pub const cy_leaves_after_blanks = "\n  \n" + `{"id":"7","applicant":"cy","left":true}`
