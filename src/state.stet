// The stored data, and how to look things up in it and edit them.
import error
import server/saved_state { Tx }
import server/store
import ./access
import ./changes { has_same_servers, has_same_troubles }
import ./group { Group }
import ./removals { RemovedSite, RemovedSiteIndexes }
import ./rules {
  groups_exist, groups_recover_slowly, groups_wait, no_instruction_changes_keys, no_site_is_hurried,
  one_group_per_server, only_operators_remove_sites, only_owners_change_wishes, rates_obey_owners,
  removals_are_dated, sites_keep_slowdown, sites_recover_slowly,
}
import ./site { Site }
import ./vacancies { Vacancy, VacancyIndexes }
import ./validity { group_id, is_grouped, is_on, is_unconnected, is_valid }
import ./wishes { Wishes }

const name_letters = ascii_set_where(c => c is 'a'..='z' | '0'..='9' | '-')

pub type CrawlerName = Text
  where 1 <= it.size <= 64 and it.skip(0, name_letters) == it.size,
    "must be 1 to 64 lower-case letters, digits and hyphens"

// A retired crawler has no key, and has a `next_handover` until all its groups have gone to others.
// `key_number` goes up by one each time that its name is registered again.
pub data Crawler { key_hash: Text?, next_handover: Moment? = none, key_number: Int = 0 }

pub fn Crawler.is_retired(self) -> Bool { @key_hash is none }

pub data CrawlerIndexes { key_hash: store.Index<Text>, handover: store.Due }

pub CrawlerIndexes is store.Indexes<Text, Crawler> {
  fn add_keys(edit self, _name: Text, crawler: Crawler) {
    if crawler.key_hash is some(hash) { @key_hash.add_unique(hash) }
    @handover.add(crawler.next_handover)
  }
}

pub data SiteIndexes {
  group: store.Index<Text>,
  server: store.Index<Text>,
  server_and_group: store.Index<(Text, Text)>,
  suspect_in: store.Index<Text>,
  line: store.Index<(Text, Moment)>,
}

pub SiteIndexes is store.Indexes<Text, Site> {
  fn add_keys(edit self, _name: Text, site: Site) {
    claim every id: Text { @group.has(id) == ((old @group).has(id) or id == site.group) }
    claim every server: Text {
      @server.has(server) == ((old @server).has(server) or site.servers.has(server))
    }

    claim every key: (Text, Text) {
      @server_and_group.has(key)
        == ((old @server_and_group).has(key) or site.servers.has(key.0) and key.1 == site.group)
    }

    claim every id: Text {
      @suspect_in.has(id)
        == ((old @suspect_in).has(id) or site.suspect is not none and id == site.group)
    }

    @group.add(site.group)
    @line.add((site.group, site.waiting_since))
    if site.suspect is not none { @suspect_in.add(site.group) }
    for server in site.servers {
      @server.add(server)
      @server_and_group.add((server, site.group))
    }
  }
}

pub data GroupIndexes { crawler: store.Index<Text> }

pub GroupIndexes is store.Indexes<Text, Group> {
  fn add_keys(edit self, _id: Text, group: Group) { @crawler.add(group.crawler) }
}

// A site's verified owner. One key may own many sites, even those that no crawler has reported.
pub data Owner { key_hash: Text }

pub data OwnerIndexes { key_hash: store.Index<Text> }

pub OwnerIndexes is store.Indexes<Text, Owner> {
  fn add_keys(edit self, _site: Text, owner: Owner) { @key_hash.add(owner.key_hash) }
}

pub type State {
  pub crawlers: store.Table<Text, Crawler, store.InMemory, CrawlerIndexes> = store.Table(),
  pub sites: store.Table<Text, Site, store.InMemory, SiteIndexes> = store.Table(),
  pub groups: store.Table<Text, Group, store.InMemory, GroupIndexes> = store.Table(),
  pub vacancies: store.Table<Text, Vacancy, store.InMemory, VacancyIndexes> = store.Table(),
  pub owners: store.Table<Text, Owner, store.InMemory, OwnerIndexes> = store.Table(),
  pub wishes: store.Table<Text, Wishes> = store.Table(),
  pub removed_sites: store.Table<Text, RemovedSite, store.InMemory, RemovedSiteIndexes> =
    store.Table(),
}

pub State is store.Tables

pub const database = saved_state.Database<State>.new()

pub State is saved_state.Stored {
  // A crawler may be retired, or an owner replaced, while one of their requests is under way.
  fn check_caller(self, user: saved_state.AppUser, _now: Moment) {
    claim if succeeds and user.role == access.crawler_role and user.key_hash is some(used) {
      @crawlers.count_by(it => it.key_hash, used) > 0
    }

    hash = user.key_hash else return
    if access.holder_of(self, hash) != (user.id, user.role) {
      fail error.new(401, code: "key_revoked")
    }
  }

  // `keeps_rule` and `guard_rule` both refuse a change that breaks their rule, and differ only in
  // its proof. A `keeps_rule` is proved whatever data the change starts from. A `guard_rule` is
  // proved on the line below it, and only if that data was valid.
  fn rules(before: State, after: State, edit tx: Tx) {
    // A new table won't compile until it's listed here. Give it a rule if it needs one.
    State {
      crawlers: _,
      sites: _,
      groups: _,
      vacancies: _,
      owners: _,
      wishes: _,
      removed_sites: _,
    } = after

    waits = groups_wait(before, after, tx.now)
    kept_waits = tx.keeps_rule("a group waits out its old instruction", waits)
    proved require kept_waits

    is_gradual = groups_recover_slowly(before, after, tx.now)
    kept_is_gradual = tx.keeps_rule("a pace only comes back slowly", is_gradual)
    proved require kept_is_gradual

    // A proof that rests on rows which the change doesn't read has to start from a valid state.
    // Only tests skip the proofs.
    spec was_valid = is_valid(before) and not tx.skips_proof
    proved require if was_valid { is_valid(after) }
    proved require if was_valid { no_site_is_hurried(before, after, tx.now) }
    proved require if was_valid { no_instruction_changes_keys(before, after, tx.now) }
    proved require if was_valid { sites_recover_slowly(before, after, tx.now) }

    are_together = one_group_per_server(before, after)
    tx.guard_rule("sites that share a server are in one group", are_together)
    proved require if was_valid { are_together }

    have_groups = groups_exist(before, after)
    tx.guard_rule("every site is in a group", have_groups)
    proved require if was_valid { have_groups }
    if not have_groups { return }  // The change is refused, and the next two rules would panic.

    keep_slowdown = sites_keep_slowdown(before, after, tx.now)
    tx.guard_rule("a site keeps its slowdown and its wait wherever it goes", keep_slowdown)
    proved require if was_valid { keep_slowdown }

    obey_owners = rates_obey_owners(before, after)
    tx.guard_rule("no site is assigned more than its owner allows", obey_owners)
    proved require if was_valid { obey_owners }

    by_owner = only_owners_change_wishes(before, after, tx.user_id)
    kept_by_owner = tx.keeps_rule("only a site's owner changes its wishes", by_owner)
    proved require kept_by_owner

    by_operator = only_operators_remove_sites(before, after, tx.role)
    kept_by_operator = tx.keeps_rule("only an operator removes a site", by_operator)
    proved require kept_by_operator

    are_dated = removals_are_dated(before, after, tx.now)
    kept_dated = tx.keeps_rule("a removed site's week starts when it's removed", are_dated)
    proved require kept_dated
  }
}

pub fn State.crawler(self, name: Str) -> Crawler {
  @crawlers.get(name) else panic("the crawler is stored")
}

// Returns whether the group's instruction is for an earlier key, and so counts as withdrawn.
pub fn State.has_replaced_key(self, group: Group) -> Bool {
  group.key_number != @crawler(group.crawler).key_number
}

pub fn State.site(self, name: Str) -> Site { @sites.get(name) else panic("the site is stored") }

pub fn State.group(self, id: Str) -> Group { @groups.get(id) else panic("the group is stored") }

pub fn State.group_of(self, site: Str) -> Group { @group(@site(site).group) }

// Returns the site's group, or the one that it had when it was removed, until that's forgotten.
pub fn State.latest_group_of(self, site: Str, now: Moment) -> Group? {
  if @sites.has(site) { return @group_of(site) }
  removed = try @removed_sites.get(site)
  if removed.is_forgotten(now) { none } else { removed.group }
}

pub fn State.edit_group(edit self, id: Str, change: fn(edit Group)) {
  if not @groups.update(id, change) { panic("the group is stored") }
}

pub fn State.move_sites(edit self, names: [Text], id: Str) {
  claim identical(self, State { ..old self, sites: @sites })
  claim every name: Text {
    group_id(self, name) == if names.has(name) { some(id) } else { group_id(old self, name) }
  }

  claim every name in names { group_id(old self, name) is not none }
  claim has_same_servers(old self, self) and has_same_troubles(old self, self)

  for name in names { @sites.put(name, Site { ..@site(name), group: id }) }
}

pub fn State.wishes_for(self, site: Str) -> Wishes {
  claim result == (@wishes.row(site) else Wishes { ceiling: 600, quiet_hours: [] })

  @wishes.get(site) else Wishes {}
}

pub fn State.is_owner_key(self, hash: Str) -> Bool { @owners.count_by(it => it.key_hash, hash) > 0 }

pub fn State.site_count(self, id: Str) -> Int {
  claim if result != 0 {
    any name: Text { @sites.row(name)?.group == id }
  }

  claim every name: Text {
    if @sites.row(name)?.group == id { result != 0 }
  }

  spec members = @sites.rows_with(it => it.group, id)
  prove if members.keys().first() is some(name) {
    members.has(name) and @sites.row(name)?.group == id
  }

  @sites.count_by(it => it.group, id)
}

pub fn State.suspect_count(self, id: Str) -> Int { @sites.count_by(it => it.suspect_in, id) }

pub fn State.group_count(self, crawler: Str) -> Int { @groups.count_by(it => it.crawler, crawler) }

pub fn State.first_site_on(self, server: Str) -> Text? {
  claim match result {
    some(name) => is_on(self, name, server)
    none => every name: Text { not is_on(self, name, server) }
  }

  @sites.all_with_key(it => it.server, server).limit(1).keys().first()
}

// Returns the id of the group whose sites are on this server, if any are.
pub fn State.group_on(self, server: Str) -> Text? { @site(try @first_site_on(server)).group }

// Returns the ids of the site's own group, and of those on the servers.
pub fn State.connected_groups(self, name: Str, servers: [Text]) -> List<Text> {
  claim if group_id(self, name) is some(id) { result.has(id) }
  claim every other: Text, server: Text {
    if is_grouped(self) and servers.has(server) and is_on(self, other, server) {
      group_id(self, other) is some(id) and result.has(id)
    }
  }

  claim if is_unconnected(self, name, servers) { result.is_empty() }

  var ids = List<Text>()
  if @sites.get(name) is some(site) { ids.push(site.group) }
  for server in servers {
    if @group_on(server) is some(id) { ids.push_unique(id) }
  }

  ids
}

pub fn State.is_active(self, name: Str) -> Bool {
  @crawlers.get(name) is some(crawler) and not crawler.is_retired()
}

pub fn State.least_busy_crawler(self) -> Text? {
  active = @crawlers.all_by(it => it.key_hash).keys()
  active.min_by(name => (@group_count(name), name[..]))
}
