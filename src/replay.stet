// Plays a season's events on the network, skipping the minutes in which nothing can happen.
import ./minutes { Minute }
import ./network { Link, Network }
import ./season { Contact, Outage, Pair, Percent, Season }

// The contacts and outages that have begun and haven't ended.
type Conditions { contacts: List<Contact> = [], outages: List<Outage> = [] }

fn Conditions.remove_ended(edit self, now: Minute) {
  @contacts.retain(contact => contact.until > now)
  @outages.retain(outage => outage.until > now)
}

fn Conditions.next_change(self) -> Minute? {
  (@contacts.map(contact => contact.until) + @outages.map(outage => outage.until)).min()
}

// Contacts between the same two radios that overlap make one link, as good as the best of them. One
// that loses everything makes none.
fn Conditions.links(self) -> List<Link> {
  var losses = Map<Pair, Percent>()
  for contact in @contacts {
    if contact.loss == 100 { continue }
    if @outages.any(outage => contact.pair.has(outage.radio)) { continue }
    edit loss = losses.get_or_insert(contact.pair, contact.loss)
    loss = min(loss, contact.loss)
  }

  losses.map((pair, loss) => Link { pair, loss })
}

// Returns the network as it is when the season's last event has ended. The seed decides which
// packets are lost.
pub fn play(season: Season, seed: Int) -> Network {
  play_watched(season, seed, _ => {})
}

// Like `play`, but shows the network to `watch` at the end of each minute that isn't skipped.
pub fn play_watched(season: Season, seed: Int, watch: fn(Network)) -> Network {
  var network = Network(season.radios, seed), conditions = Conditions {}, played = 0
  loop {
    next_event = season.events.get(played)?.at
    next_change = conditions.next_change()
    upcoming = [next_event, next_change, network.next_exchange()]
    var now = upcoming.filter_map(at => at).min() else return network

    // A deadline can make a minute worth playing, but can't keep the season going.
    if network.next_deadline() is some(deadline) { now = min(now, deadline) }

    network.advance_to(now)
    conditions.remove_ended(now)
    while season.events.get(played) is some(event) and event.at == now {
      match event.action {
        :meet(contact) => conditions.contacts.push(contact)
        :send(letter) => network.write(letter)
        :off(outage) => conditions.outages.push(outage)
        :wipe(radio) => network.wipe(radio)
      }

      played += 1
    }

    network.drop_expired()
    if next_event == now or next_change == now { network.set_links(conditions.links()) }
    network.exchange()
    watch(network)
  }
}
