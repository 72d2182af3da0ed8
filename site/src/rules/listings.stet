// The rows of the tables of servers, applications and traffic.
import fields { Fields }
import time
import ./calendar { Day }
import ./charges { crossing, link_price }
import ./estate { AppId, LinkId, ServerId, Wave }
import ./lifetime { is_taken_as_ended, next_renewal }
import ./neighbors { servers_of }
import ./plan { Plan }
import ./switch_offs { switch_off_day }
import ./totals { hosting_total, link_total, move_total, server_total }

pub data ServerRow {
  id: ServerId,
  name: Text,
  apps: Text,
  monthly: Int,
  renews_on: time.Date?,
  term: Int,
  notice: Int,
  off: time.Date?,
  is_taken_as_ended: Bool,
  total: Int,
}

pub data AppRow {
  id: AppId,
  name: Text,
  servers: Text,
  partners: Text,
  ready: Int?,
  wave: Wave?,
  is_pinned: Bool,
  fallback: Int,
  has_own_fallback: Bool,
  monthly: Int,
  move_cost: Int,
  total: Int,
}

pub data LinkRow { id: LinkId, name: Text, volume: Int, monthly: Int, months: Int, total: Int }

pub ServerRow is Fields
pub AppRow is Fields
pub LinkRow is Fields

pub fn server_rows(plan: Plan, today: Day) -> List<ServerRow> {
  plan.servers.map((id, server) => ServerRow {
    id,
    name: server.name,
    apps: names(plan, server.apps),
    monthly: server.cost,
    renews_on: next_renewal(plan, server, today),
    term: server.contract.term,
    notice: server.contract.notice,
    off: switch_off_day(plan, server)?.date,
    is_taken_as_ended: is_taken_as_ended(plan, server, today),
    total: server_total(plan, server),
  })
}

pub fn app_rows(plan: Plan) -> List<AppRow> {
  plan.apps.map((id, app) => AppRow {
    id,
    name: app.name,
    servers: servers_of(plan, [id]).map(server => Text(plan.servers[server].name)).join(", "),
    partners: names(plan, plan.group_of(id).filter(other => other != id)),
    ready: app.ready,
    wave: plan.wave_of(id),
    is_pinned: app.is_pinned,
    fallback: plan.fallback_of(id),
    has_own_fallback: app.fallback is not none,
    monthly: app.hosting,
    move_cost: app.move_cost,
    total: hosting_total(plan, id) + move_total(plan, id),
  })
}

pub fn link_rows(plan: Plan) -> List<LinkRow> {
  plan.links.map((id, link) => {
    (from, until) = crossing(plan, link)
    LinkRow {
      id,
      name: "{plan.name_of(link.from)} ↔ {plan.name_of(link.to)}",
      volume: link.volume,
      monthly: link_price(plan.settings, link),
      months: plan.settings.months().count(month => from <= month < until),
      total: link_total(plan, link),
    }
  })
}

fn names(plan: Plan, apps: [AppId]) -> Text { apps.map(id => plan.name_of(id)).sorted().join(", ") }
