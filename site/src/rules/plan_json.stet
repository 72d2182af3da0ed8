// Reads a plan from a file, or from what an earlier version of the page saved in the browser.
import json { Json }
import ./estate { Link, LinkId, Server, ServerId }
import ./plan { Plan }

// Anyone may have edited a file.
pub fn read_file(text: Str) -> Plan? {
  plan = try json.try_decode<Plan>(text)
  if plan.has_ids_to_spare() { plan } else { none }
}

pub data Rescued { plan: Plan, had_repeats: Bool }

// An earlier version opened files that count something twice, and saved them in the browser. Such a
// file is now refused, but the browser may have the only copy of the work since.
pub fn read_older_save(text: Str) -> Rescued? {
  if json.try_decode<Plan>(text) is some(plan) { return Rescued { plan, had_repeats: false } }
  Rescued { plan: try read_without_repeats(text), had_repeats: true }
}

// The parts of a saved plan that can have repeats. The rest is passed on as it is.
data Unchecked { servers: Map<ServerId, Server>, links: Map<LinkId, Link>, rest: json.Unknown }
Unchecked is Json

// Keeps only the first of anything that's repeated.
fn read_without_repeats(text: Str) -> Plan? {
  var saved = try json.try_decode<Unchecked>(text)
  for _, edit server in saved.servers { server.apps = Set.of(server.apps).keys() }

  var kept = Map<LinkId, Link>()
  for id, link in saved.links {
    if link.from != link.to and not kept.any((_, other) => other.has_same_ends(link)) {
      kept[id] = link
    }
  }

  saved.links = kept
  json.try_decode<Plan>(json.encode(saved))
}
