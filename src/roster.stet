// Lists the couriers whose approval stands.
import json { Json }
import ./desk { Memory }
import ./policies { Policy }

data Courier is Json { applicant: Text, id: Text, vehicle: Text, until: Moment? }

fn couriers(policy: Policy, memory: Memory, now: Moment) -> List<Courier> {
  var listed = List<Courier>()
  for applicant, file in memory.files {
    if file.last_approval(policy) is some(approval) and approval.stands(now) {
      listed.push(Courier {
        applicant,
        id: approval.id,
        vehicle: approval.vehicle,
        until: approval.until,
      })
    }
  }

  listed.sort_by(courier => courier.applicant[..])
  listed
}

pub fn render(policy: Policy, memory: Memory, now: Moment) -> Text {
  couriers(policy, memory, now).map(courier => "{json.encode(courier)}\n").join("")
}
