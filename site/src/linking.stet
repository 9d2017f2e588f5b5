// The link in the page's address.
import browser
import ./rules/level { Level }
import ./rules/link { Link }

var link = Link.of_query(window.location.search.strip_prefix("?") else "")
pub live level: Level? = if @link is :to(level) { level } else { none }

pub fn leads_away_from(shown: Level) -> Bool { @level is some(linked) and linked != shown }

// After this, a reload doesn't follow the link again.
pub fn drop() {
  if @link == :absent { return }
  @link = :absent
  window.history.replace_state(none, "", page_address())
}

fn page_address() -> Text { window.location.origin + window.location.pathname }
