// The link in the page's address.
import browser
import ./rules/level { Level }
import ./rules/link { Link, query_for }

const bare_key = "bare-link"

// This has no name or password, so it's safe to share.
var page_address = window.location.origin + window.location.pathname
var link = link_in_address()
pub live level: Level? = if @link is :to(level) { level } else { none }
pub live is_bad = @link == :bad

fn link_in_address() -> Link {
  Link.of_query(window.location.search.strip_prefix("?") else "")
}

pub fn read_again() { @link = link_in_address() }

// Whether this tab was showing the linked wall, still bare, until it was reloaded.
pub fn was_bare() -> Bool {
  @level is some(linked) and Storage.get(:session, bare_key) == query_for(linked) and is_reload()
}

// The note outlasts the page, so it's still there if the tab leaves and opens the link afresh.
fn is_reload() -> Bool {
  window.performance.get_entries_by_type("navigation")
    .any(entry => entry.as<PerformanceNavigationTiming>()?.type == :reload)
}

// If this can't be saved, a reload is taken for a first visit, which at worst asks.
pub fn note_bare(is_bare: Bool) {
  _ = Storage.set(:session, bare_key, if is_bare { @level.map(query_for) } else { none })
}

pub fn leads_away_from(shown: Level) -> Bool { @level is some(linked) and linked != shown }

// After this, a reload doesn't follow the link again.
pub fn drop() {
  if @link == :absent { return }
  @link = :absent

  // The browser refuses an address that has lost its name and password, and `location` hides them.
  window.history.replace_state(none, "", document.url.cut('?').0)
}

pub fn address_for(wall: Level) -> Text { "{@page_address}?{query_for(wall)}" }
