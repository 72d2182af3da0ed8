// Reads a plan from a file, which anyone may have edited.
import json
import ./plan { Plan }

pub fn read_file(text: Str) -> Plan? {
  plan = try json.try_decode<Plan>(text)
  if plan.has_ids_to_spare() { plan } else { none }
}
