// The sheet that's being worked on, and every way that it can change.
import widgets/toasts

import ./entries { Entry }
import ./examples { Example }
import ./job { Feature }
import ./materials { Material }
import ./sheet { Sheet }
import ./units { Units }

pub var sheet = Example.bearing_seat.sheet()

fn change(make_change: pure fn(edit Sheet)) { make_change(edit @sheet) }

pub fn open(example: Example) { change(it => it = example.sheet()) }

pub fn switch_to(units: Units) { change(it => it.switch_to(units)) }

pub fn set_feature(feature: Feature) { change(it => it.job.feature = feature) }

pub fn set_part_material(material: Material) { change(it => it.job.part.material = material) }

pub fn set_micrometer_material(material: Material) {
  change(it => it.job.micrometer.material = material)
}

pub fn enter(entry: Entry, typed: Str) {
  value = entry.read(@sheet.units, typed) catch refusal {
    kept = @sheet.amount(entry.quantity, entry.value_in(@sheet.job))
    toasts.show("{entry.label()} is still {kept}. {refusal.reason}.", kind: :error, duration: 8s)
    return
  }

  change(it => entry.put(edit it.job, value))
}
