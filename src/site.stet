// A website, the servers that it's on, and how its own trouble has slowed it.
import addr { Addr }
import ./pace { Rate, max_limit }
import ./suspect { Suspect }

const label_letters = ascii_set_where(c => c is 'a'..='z' | '0'..='9' | '-' | '_')

// A site has one spelling, so that no other can get around what its owner asked for.
pub type SiteName = Text
  where is_site_name(it), "must be a lower-case domain name, with no dot at the end"

fn is_site_name(name: Str) -> Bool {
  (_, some(last_label)) = name.cut_last('.') else return false
  name.size <= 253
    and last_label.get(0) is some('a'..='z')  // This rules out IP addresses.
    and name.split('.').all(label => is_label(label))
}

fn is_label(label: Str) -> Bool {
  1 <= label.size <= 63 and label.skip(0, label_letters) == label.size
}

const longest_pause = 24h

pub data Site {
  group: Text,
  // There are none if the site's name no longer resolves.
  servers: List<Text>,
  suspect: Suspect? = none,
  // When its latest pause ends, or ended. A pause can outlast the site's time as a suspect.
  paused_until: Moment? = none,
  // Its place in line when visits are scarce, which it keeps in any group. Old data has the epoch.
  waiting_since: Moment = Moment.epoch(),
}

pub fn Site.is_paused(self, now: Moment) -> Bool { @paused_until is some(end) and now < end }

pub fn Site.pause(edit self, wanted: Duration, now: Moment) {
  end = now + min(wanted, longest_pause)
  if wanted > 0s and not @is_paused(end) { @paused_until = end }
}

// Returns the most visits that its own limit and pause allow, in an instruction that starts then.
pub fn Site.allowed_visits(self, starts: Moment) -> Rate {
  if @is_paused(starts) { 0 } else { @suspect?.pace.limit else max_limit }
}

// Returns the names of the servers at these addresses, sorted and without repeats.
pub fn servers_at(addresses: [Addr]) -> List<Text> {
  var servers = addresses.map(address => server_at(address)).sorted()
  servers.dedup()
  servers
}

fn server_at(address: Addr) -> Text {
  match address.destination() {
    :v4(host) => "{Addr.v4(host)}"
    :v6(network, _) => "{Addr.v6(network, 0)}/64"
  }
}
