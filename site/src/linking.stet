// Reads and writes the link in the page's address.
import browser
import ./rules/level { Level }
import ./rules/link { Link, query_for }

// This has no name or password, so it's safe to share.
var page_address = window.location.origin + window.location.pathname

pub fn read() -> Link {
  Link.of_query(window.location.search.strip_prefix("?") else "")
}

// After this, a reload doesn't follow the link again.
pub fn drop() {
  // The browser refuses an address that has lost its name and password, and `location` hides them.
  window.history.replace_state(none, "", document.url.cut('?').0)
}

pub fn address_for(wall: Level) -> Text { "{@page_address}?{query_for(wall)}" }
