// Lists the couriers whose approval stands.
import json { Json }
import ./earlier_builds
import ./memory { Memory }
import ./policies { Policy }

data Courier is Json { applicant: Text, id: Text, vehicle: Text, until: Moment? }

fn couriers(policy: Policy, memory: Memory, now: Moment) -> List<Courier> {
  // Nobody is listed from their approval's `until` on, and nobody is left out whose approval
  // stands.
  claim every courier in result {
    memory.files.get(courier.applicant) is some(file)
      and earlier_builds.approval_of(file, policy) is some(approval)
      and (courier.id, courier.vehicle, courier.until)
        == (approval.id, approval.vehicle, approval.until)
      and not approval.has_lapsed
      and (approval.until is none or (approval.until is some(end) and now < end))
  }

  claim every applicant, file in memory.files {
    if earlier_builds.approval_of(file, policy) is some(approval) and approval.stands(now) {
      any courier in result { courier.applicant == applicant }
    }
  }

  var listed = List<Courier>()
  for applicant, file in memory.files {
    if earlier_builds.approval_of(file, policy) is some(approval) and approval.stands(now) {
      listed.push(Courier {
        applicant,
        id: approval.id,
        vehicle: approval.vehicle,
        until: approval.until,
      })
    }
  }

  listed.sort_by(courier => courier.applicant[..])
  listed
}

pub fn render(policy: Policy, memory: Memory, now: Moment) -> Text {
  couriers(policy, memory, now).map(courier => "{json.encode(courier)}\n").join("")
}
