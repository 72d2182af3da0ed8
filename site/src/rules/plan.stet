// A plan is an estate and the wave that each application moves in. Other files can read it, but can
// change it only through these methods, which all have to keep the claims below true.
import json { Json }
import ./calendar { Month }
import ./estate { App, AppId, Fallback, Link, LinkId, Server, ServerId, Settings, Wave }

pub type Plan {
  pub readonly settings: Settings,
  pub readonly apps: Map<AppId, App> = Map(),
  pub readonly servers: Map<ServerId, Server> = Map(),
  pub readonly links: Map<LinkId, Link> = Map(),
  // The order of the cards on the board, which makes no difference to any cost.
  pub readonly order: List<AppId> = [],
  // An application that isn't here is staying where it is.
  waves: Map<AppId, Wave> = Map(),
  // Applications that have the same number here are inseparable.
  groups: Map<AppId, Int> = Map(),
  next_id: Int = 0,
}
  // Applications marked inseparable always share a wave.
  // allow(slow-guard): applications are typed in by hand, so there are hundreds at most.
  claim every a, a_group in @groups {
    every b, b_group in @groups { a_group != b_group or @waves.get(a) == @waves.get(b) }
  }
  // Every wave that's in use is on the board.
  claim every id, wave in @waves { @apps.has(id) and wave < @settings.wave_count }
  // Nothing refers to an application that has been deleted, and no id is given out twice.
  claim every id, group in @groups { @apps.has(id) and group < @next_id }
  claim every id, _ in @apps { Int(id) < @next_id }
  claim every id, server in @servers {
    Int(id) < @next_id and server.apps.all(app => @apps.has(app))
  }
  claim every id, link in @links {
    Int(id) < @next_id and @apps.has(link.from) and @apps.has(link.to)
  }
  // Nothing is counted twice. An application has one share of a server, and a pair's traffic has
  // one entry.
  // allow(slow-guard): a server has few applications.
  claim every _, server in @servers { server.lists_each_once() }
  claim every _, link in @links { link.from != link.to }
  // allow(slow-guard): traffic is typed in by hand, so there are hundreds of entries at most.
  claim every a, a_link in @links {
    every b, b_link in @links { a == b or not a_link.has_same_ends(b_link) }
  }
  // Each part of a plan is changed only by the methods named for it here, which claim just what
  // they do to it. So a method that's added later can't lose a mark or move a card unnoticed.
  claim every pub method except [bind, remove_app] { identical(@groups, old @groups) }
  claim every pub method except [move, bind, clear_waves, clear_unheld_waves, remove_app] {
    identical(@waves, old @waves)
  }
  claim every pub method except [add_app, update_app, remove_app] { identical(@apps, old @apps) }
  claim every pub method except [save_server, remove_server, host_on, remove_app] {
    identical(@servers, old @servers)
  }
  claim every pub method except [save_link, remove_link, remove_app] {
    identical(@links, old @links)
  }
  claim every pub method except [add_app, remove_app, put_before] { @order == old @order }
  claim every pub method except [change_settings] { @settings == old @settings }

pub Plan is Json

// Something is `missing` if it was deleted, as in another tab, while it was being edited.
pub type Refusal =
  | missing
  | listed_twice
  | same_ends
  | pair_taken
  | wave_in_use(Wave)
  | pinned(AppId)

pub fn Plan.new(settings: Settings) -> Plan { Plan { settings } }

pub fn Plan.wave_of(self, id: AppId) -> Wave? { @waves.get(id) }

// The month in which an application starts to run in its new home.
pub fn Plan.move_month(self, id: AppId) -> Month? {
  claim result == if @wave_of(id) is some(wave) { some(@settings.start + 3 * wave) } else { none }

  @settings.month_of_wave(try @wave_of(id))
}

pub fn Plan.has_moved(self, id: AppId, month: Int) -> Bool {
  claim result == (@wave_of(id) is some(wave) and month >= @settings.start + 3 * wave)

  @move_month(id) is some(moves) and moves <= month
}

pub fn Plan.fallback_of(self, id: AppId) -> Fallback {
  claim result
    == if @apps.get(id) is some(app) and app.fallback is some(own) {
      own
    } else {
      @settings.usual_fallback
    }

  @apps.get(id)?.fallback else @settings.usual_fallback
}

// An application leaves its old servers on the first day of this month, when its fallback ends.
pub fn Plan.leave_month(self, id: AppId) -> Month? { (try @move_month(id)) + @fallback_of(id) }

pub fn Plan.has_left(self, id: AppId, month: Int) -> Bool {
  claim result
    == (@wave_of(id) is some(wave) and month >= @settings.start + 3 * wave + @fallback_of(id))

  @leave_month(id) is some(leaves) and leaves <= month
}

pub fn Plan.are_inseparable(self, a: AppId, b: AppId) -> Bool {
  claim if result { @wave_of(a) == @wave_of(b) }

  a == b or (@groups.has(a) and @groups.get(a) == @groups.get(b))
}

// The applications that have to move with this one, and itself.
pub fn Plan.group_of(self, id: AppId) -> List<AppId> {
  claim every other: AppId { result.has(other) == @are_inseparable(id, other) }

  group = @groups.get(id) else return [id]
  @groups.keys().filter(other => @groups[other] == group)
}

pub fn Plan.is_pinned(self, id: AppId) -> Bool {
  claim result == (@apps.get(id) is some(app) and app.is_pinned)

  @apps.get(id)?.is_pinned else false
}

// A pin holds its whole card, since none of a card's applications can move without the rest.
pub fn Plan.is_held(self, id: AppId) -> Bool {
  claim result == any other, app in @apps { app.is_pinned and @are_inseparable(id, other) }

  @group_of(id).any(other => @is_pinned(other))
}

// Whether this is the same estate as that one, with the same marks, whatever its waves are.
pub spec fn Plan.has_estate_of(self, other: Plan) -> Bool {
  identical(
    (@settings, @apps, @servers, @links, @order, @groups),
    (other.settings, other.apps, other.servers, other.links, other.order, other.groups),
  )
}

pub spec fn Plan.differs_only_in_pins(self, other: Plan) -> Bool {
  identical(
    (@settings, @servers, @links, @order, @waves, @groups),
    (other.settings, other.servers, other.links, other.order, other.waves, other.groups),
  )
    and @apps.keys() == other.apps.keys()
    and every id, app in @apps { is_same_but_for_pin(app, other.apps[id]) }
}

pub fn Plan.name_of(self, id: AppId) -> Text { @apps[id].name }

pub fn Plan.app_names(self) -> Map<AppId, Text> {
  Map.of_pairs(@apps.map((id, app) => (id, Text(app.name))))
}

pub fn Plan.server_names(self) -> Map<ServerId, Text> {
  Map.of_pairs(@servers.map((id, server) => (id, Text(server.name))))
}

// Only a file that was edited by hand could have used up half of them.
pub fn Plan.has_ids_to_spare(self) -> Bool { @next_id < Int.max_value() / 2 }

fn Plan.take_id(edit self) -> Int {
  @next_id += 1
  @next_id - 1
}

pub fn Plan.add_app(edit self, app: App) -> AppId {
  claim not (old @apps).has(result) and @apps.get(result) == app
  claim @wave_of(result) is none
  claim every other, _ in old @apps { not @are_inseparable(result, other) }
  claim agree_except(@apps, old @apps, result)
  claim @order == old @order + [result]

  id = AppId(@take_id())
  @apps[id] = app
  @order.push(id)
  id
}

pub fn Plan.update_app(edit self, id: AppId, app: App) {
  claim succeeds == (old @apps).has(id)
  claim if fails { identical(self, old self) } else { @apps.get(id) == app }
  claim agree_except(@apps, old @apps, id)
  claim if succeeds and is_same_but_for_pin(app, (old @apps)[id]) {
    @differs_only_in_pins(old self)
  }

  if not @apps.has(id) { fail Refusal.missing }
  @apps[id] = app
}

// Removes the application from its servers too, along with its traffic.
pub fn Plan.remove_app(edit self, id: AppId) {
  claim not @apps.has(id) and agree_except(@apps, old @apps, id)
  claim @order == (old @order).filter(other => other != id)

  // Every server stays, with the rest of its applications, and so does all other traffic.
  claim every host: ServerId { @servers.has(host) == (old @servers).has(host) }
  claim every host, server in @servers { differs_only_by(server, (old @servers)[host], id) }
  claim every entry: LinkId {
    @links.get(entry)
      == if (old @links).get(entry) is some(link) and link.from != id and link.to != id {
        some(link)
      } else {
        none
      }
  }

  // The others keep their waves and their marks, and that includes its own partners.
  claim every other, _ in @apps { @wave_of(other) == (old self).wave_of(other) }
  claim every a, _ in @apps {
    every b, _ in @apps { @are_inseparable(a, b) == (old self).are_inseparable(a, b) }
  }

  rehost(edit @servers, id, [])
  @links.retain((_, link) => link.from != id and link.to != id)
  @order.retain(other => other != id)
  @waves.swap_remove(id)
  @groups.swap_remove(id)
  @apps.retain((other, _) => other != id)
}

// Adds a server if `id` is none, and otherwise replaces that one.
pub fn Plan.save_server(edit self, id: ServerId?, server: Server) -> ServerId {
  spec is_there = if id is some(known) { (old @servers).has(known) } else { true }
  claim succeeds
    == (is_there and server.apps.all(app => @apps.has(app)) and server.lists_each_once())
  claim if fails { identical(self, old self) } else { @servers.get(result) == server }
  claim if succeeds {
    result == id or (id is none and not (old @servers).has(result))
  }

  claim if succeeds { agree_except(@servers, old @servers, result) }

  if id is some(known) and not @servers.has(known) { fail Refusal.missing }
  if not server.apps.all(app => @apps.has(app)) { fail Refusal.missing }
  if not server.lists_each_once() { fail Refusal.listed_twice }
  saved = id else ServerId(@take_id())
  @servers[saved] = server
  saved
}

// Puts an application on just these servers.
pub fn Plan.host_on(edit self, app: AppId, hosts: [ServerId]) {
  claim succeeds == @apps.has(app)
  claim if fails { identical(self, old self) }
  claim every id: ServerId { @servers.has(id) == (old @servers).has(id) }
  claim every id, server in @servers { fails or server.apps.has(app) == hosts.has(id) }

  // No contract changes, and no other application comes or goes.
  claim every id, server in @servers { differs_only_by(server, (old @servers)[id], app) }

  // If it's on just those already, Undo has nothing to record.
  claim if (old @servers).all((id, server) => server.apps.has(app) == hosts.has(id)) {
    self == old self
  }

  if not @apps.has(app) { fail Refusal.missing }
  rehost(edit @servers, app, hosts)
}

pub fn Plan.remove_server(edit self, id: ServerId) {
  claim not @servers.has(id) and agree_except(@servers, old @servers, id)

  @servers.retain((other, _) => other != id)
}

// Adds traffic if `id` is none, and otherwise replaces that entry.
pub fn Plan.save_link(edit self, id: LinkId?, link: Link) -> LinkId {
  spec is_there = if id is some(known) { (old @links).has(known) } else { true }
  spec has_ends = (old @apps).has(link.from) and (old @apps).has(link.to) and link.from != link.to
  spec is_only_entry = every other, each in old @links {
    other == id or not each.has_same_ends(link)
  }

  claim succeeds == (is_there and has_ends and is_only_entry)
  claim if fails { identical(self, old self) } else { @links.get(result) == link }
  claim if succeeds {
    result == id or (id is none and not (old @links).has(result))
  }

  claim if succeeds { agree_except(@links, old @links, result) }

  if id is some(known) and not @links.has(known) { fail Refusal.missing }
  if not (@apps.has(link.from) and @apps.has(link.to)) { fail Refusal.missing }
  if link.from == link.to { fail Refusal.same_ends }

  // A second entry for one pair is most likely the same traffic, which would be charged twice.
  if @links.any((other, each) => other != id and each.has_same_ends(link)) {
    fail Refusal.pair_taken
  }

  saved = id else LinkId(@take_id())
  @links[saved] = link
  saved
}

pub fn Plan.remove_link(edit self, id: LinkId) {
  claim not @links.has(id) and agree_except(@links, old @links, id)

  @links.retain((other, _) => other != id)
}

// Refuses to take a wave off the board while anything is in it.
pub fn Plan.change_settings(edit self, settings: Settings) {
  claim fails == (old @waves).any((_, wave) => wave >= settings.wave_count)
  claim identical(self, if fails { old self } else { Plan { ..old self, settings } })

  for _, wave in @waves {
    if wave >= settings.wave_count { fail Refusal.wave_in_use(wave) }
  }

  @settings = settings
}

// Moves an application, and all that are inseparable from it. A wave of none takes them off the
// schedule.
pub fn Plan.move(edit self, id: AppId, wave: Wave?) {
  claim succeeds == (old self).can_place(id, wave)
  claim every other: AppId {
    @wave_of(other)
      == if succeeds and (old self).are_inseparable(id, other) {
        wave
      } else {
        (old self).wave_of(other)
      }
  }

  claim identical(self, Plan { ..old self, waves: @waves })

  if not @can_place(id, wave) { fail Refusal.missing }
  movers = @group_of(id)
  assign(edit @waves, movers, wave)
}

// Puts an application just before another in the order of the cards, or else last.
pub fn Plan.put_before(edit self, id: AppId, next: AppId?) {
  claim @order.filter(other => other != id) == (old @order).filter(other => other != id)

  @order.retain(other => other != id)
  @order.insert(@order.find_where(other => other == next) else @order.size, id)
}

// Takes every application off the schedule, pinned or not, which is what "staying put" means.
pub fn Plan.clear_waves(edit self) {
  claim every id: AppId { @wave_of(id) is none }

  @waves.clear()
}

// Takes every application off the schedule, apart from those that a pin holds.
pub fn Plan.clear_unheld_waves(edit self) {
  claim every id: AppId {
    @wave_of(id) == if (old self).is_held(id) { (old self).wave_of(id) } else { none }
  }

  claim every id, app in @apps { not app.is_pinned or @wave_of(id) == (old self).wave_of(id) }

  prove every a, a_group in @groups {
    every b, b_group in @groups { a_group != b_group or @is_held(a) == @is_held(b) }
  }

  unheld = @waves.keys().filter(id => not @is_held(id))
  assign(edit @waves, unheld, none)
}

// Makes an application inseparable from just these partners, and from whatever they were already
// inseparable from, and puts them all in this wave. Its former partners stay with each other.
// It refuses to move any other application that's pinned.
pub fn Plan.bind(edit self, id: AppId, partners: [AppId], wave: Wave?) {
  spec takes_a_pin_along = any other, app in old @apps {
    other != id
      and app.is_pinned
      and (old self).would_bind(id, partners, other)
      and (old self).wave_of(other) != wave
  }

  claim succeeds == ((old self).can_place(id, wave) and not takes_a_pin_along)
  claim every other, app in @apps {
    if app.is_pinned and other != id { @wave_of(other) == (old self).wave_of(other) }
  }

  claim if fails { identical(self, old self) } else { @wave_of(id) == wave }
  claim every partner in partners {
    fails or not @apps.has(partner) or @are_inseparable(id, partner)
  }

  claim every other, _ in @apps {
    fails or @are_inseparable(id, other) == (old self).would_bind(id, partners, other)
  }

  claim every other, _ in @apps {
    @are_inseparable(id, other) or @wave_of(other) == (old self).wave_of(other)
  }

  // Those that it doesn't join keep the marks between them.
  claim every a, _ in @apps {
    every b, _ in @apps {
      if not @are_inseparable(id, a) and not @are_inseparable(id, b) {
        @are_inseparable(a, b) == (old self).are_inseparable(a, b)
      }
    }
  }

  // No group is broken up, apart from its own.
  claim every a, _ in @apps {
    every b, _ in @apps {
      if (old self).are_inseparable(a, b) and not (old self).are_inseparable(id, a) {
        @are_inseparable(a, b)
      }
    }
  }

  // It takes in nothing but the partners and their groups, and no former partner that isn't named.
  claim every other, _ in @apps {
    if succeeds and other != id and @are_inseparable(id, other) {
      if (old self).are_inseparable(id, other) {
        partners.has(other)
      } else {
        any partner in partners { (old self).are_inseparable(partner, other) }
      }
    }
  }

  // If it has just those partners and that wave already, Undo has nothing to record.
  spec has_same_partners = every other, _ in old @apps {
    (old self).are_inseparable(id, other) == (other == id or partners.has(other))
  }

  claim if has_same_partners and (old self).wave_of(id) == wave { self == old self }

  if not @can_place(id, wave) { fail Refusal.missing }
  members = @apps.keys().filter(other => @would_bind(id, partners, other))
  for other in members {
    if other != id and @is_pinned(other) and @wave_of(other) != wave { fail Refusal.pinned(other) }
  }

  if @apps.all((other, _) => other == id or partners.has(other) == @are_inseparable(id, other)) {
    return @move(id, wave)
  }

  group = @take_id()
  assign(edit @groups, members, group)
  assign(edit @waves, members, wave)
}

// Whether `bind` would leave `other` inseparable from `id`.
pub fn Plan.would_bind(self, id: AppId, partners: [AppId], other: AppId) -> Bool {
  if other == id or partners.has(other) { return true }
  not @are_inseparable(id, other) and partners.any(partner => @are_inseparable(partner, other))
}

fn Plan.can_place(self, id: AppId, wave: Wave?) -> Bool {
  @apps.has(id) and (wave else 0) < @settings.wave_count
}

// Gives each of these ids the value, or removes them if it's none.
fn assign<T: Copy + Equal + Owned>(edit map: Map<AppId, T>, ids: [AppId], value: T?) {
  claim every id: AppId {
    map.get(id) == if ids.has(id) { value } else { (old map).get(id) }
  }

  for id in ids {
    if value is some(given) { map[id] = given } else { map.swap_remove(id) }
  }
}

// Puts an application on each of the hosts, and takes it off every other server.
fn rehost(edit servers: Map<ServerId, Server>, app: AppId, hosts: [ServerId]) {
  proved require every _, server in servers { server.lists_each_once() }
  claim every _, server in servers { server.lists_each_once() }
  claim every id: ServerId { servers.has(id) == (old servers).has(id) }
  claim every id, server in servers {
    server.apps.has(app) == hosts.has(id) and differs_only_by(server, (old servers)[id], app)
  }

  claim every id, server in old servers {
    if server.apps.has(app) == hosts.has(id) { servers[id] == server }
  }

  for id, edit server in servers {
    if server.apps.has(app) == hosts.has(id) { continue }
    if hosts.has(id) { server.apps.push(app) } else { server.apps.retain(other => other != app) }
  }
}

// Whether two maps have the same entries, apart from any that they have for this id.
spec fn agree_except<K: Key, V: Equal>(now: Map<K, V>, before: Map<K, V>, id: K) -> Bool {
  every other: K { other == id or now.get(other) == before.get(other) }
}

// Whether a server is as it was, apart from whether this application is on it.
spec fn differs_only_by(now: Server, before: Server, app: AppId) -> Bool {
  now.name == before.name
    and now.cost == before.cost
    and now.contract == before.contract
    and every other: AppId {
      other == app or now.apps.has(other) == before.apps.has(other)
    }
}

spec fn is_same_but_for_pin(a: App, b: App) -> Bool { App { ..a, is_pinned: b.is_pinned } == b }
