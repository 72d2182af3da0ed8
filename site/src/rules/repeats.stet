// An earlier version of the page opened files that count something twice, and saved them in the
// browser. Such a file is now refused, but the browser may have the only copy of the work since.
import json { Json }
import ./estate { Link, LinkId, Server, ServerId }
import ./plan { Plan }

// The parts of a saved plan that can have repeats. The rest is passed on as it is.
data Unchecked { servers: Map<ServerId, Server>, links: Map<LinkId, Link>, rest: json.Unknown }
Unchecked is Json

// Reads the plan that the browser has saved, and keeps only the first of anything that's repeated.
pub fn read_saved(text: Str) -> Plan? {
  if json.try_decode<Plan>(text) is some(plan) { return plan }

  var saved = try json.try_decode<Unchecked>(text)
  for _, edit server in saved.servers { server.apps = Set.of(server.apps).keys() }

  var kept = Map<LinkId, Link>()
  for id, link in saved.links {
    if link.from != link.to and not kept.any((_, other) => other.has_same_ends(link)) {
      kept[id] = link
    }
  }

  saved.links = kept
  json.try_decode<Plan>(json.encode(saved))
}

// Whether `read_saved` has to leave something out of this plan.
pub fn has_repeats(text: Str) -> Bool {
  json.try_decode<Plan>(text) is none and read_saved(text) is not none
}
