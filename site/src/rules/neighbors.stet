// What ties some applications to the rest of the estate: their servers and their traffic.
import ./charges { link_price }
import ./estate { AppId, Link, Server, ServerId }
import ./plan { Plan }

// The servers that any of these applications runs on.
pub fn servers_of(plan: Plan, apps: [AppId]) -> List<ServerId> {
  plan.servers.keys().filter(id => apps.any(app => plan.servers[id].apps.has(app)))
}

// The longest fallback among those of these applications that are on this server.
pub fn fallback_on(plan: Plan, server: Server, apps: [AppId]) -> Int {
  apps.filter(id => server.apps.has(id)).map(id => plan.fallback_of(id)).max() else 0
}

pub fn links_of(plan: Plan, apps: [AppId]) -> List<Link> {
  plan.links.filter_map((_, link) => if apps.has(link.from) or apps.has(link.to) {
    some(link)
  } else {
    none
  })
}

// Both ends of all the traffic that these applications have.
pub fn contacts(plan: Plan, apps: [AppId]) -> List<AppId> {
  links_of(plan, apps).flat_map(link => [link.from, link.to])
}

// These applications' neighbors on their servers, and those that they exchange traffic with.
pub fn related_to(plan: Plan, apps: [AppId]) -> List<AppId> {
  neighbors = servers_of(plan, apps).flat_map(id => plan.servers[id].apps)
  (neighbors + contacts(plan, apps)).filter(id => not apps.has(id))
}

// What the traffic between two cards costs for each month that they're apart.
pub fn traffic_between(plan: Plan, apps: [AppId], others: [AppId]) -> Int {
  links_of(plan, apps)
    .filter(link => others.has(link.from) or others.has(link.to))
    .sum(link => link_price(plan.settings, link))
}
