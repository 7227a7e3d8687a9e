// The fields for one treatment.
import time { Date }
import ../rules/animal { Days, Treatment }

// A treatment while it's being typed.
pub data Dose { key id: Int, medicine: Text = "", given: Date?, waiting_days: Days? = none }

pub fn Dose.of(id: Int, treatment: Treatment) -> Dose {
  Dose {
    id,
    medicine: treatment.medicine,
    given: treatment.given,
    waiting_days: treatment.waiting_days,
  }
}

pub fn Dose.finished(self) -> Treatment? {
  Treatment { medicine: @medicine.trim(), given: try @given, waiting_days: try @waiting_days }
}

pub view DoseFields(edit dose: Dose) {
  <div class="dose">
    <label>"Medicine" <input required value={edit @dose.medicine}/></label>
    <label>"Given on" <input required type="date" value={edit @dose.given}/></label>
    <label>
      "Waiting days" <input required inputmode="numeric" value={edit @dose.waiting_days}/>
    </label>
  </div>
}
