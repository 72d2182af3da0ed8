// Reads a plan from a file, which anyone may have edited.
import json
import ./plan { Plan }

pub fn read_file(text: Str) -> Plan? { json.try_decode<Plan>(text) }
