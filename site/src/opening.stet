// What the address opens, on a visit, a reload, Back or Forward, and how long its link stays.
import browser
import ./aiming
import ./keeping
import ./linking
import ./panels/sheets
import ./play
import ./rules/attempt { Attempt }
import ./rules/level { Level }
import ./rules/link { Link, query_for }
import ./scoring

const bare_key = "bare-link"

var link = Link.absent
var opened_level: Level? = none

pub live has_bad_link = @link == :bad
live linked_level: Level? = if @link is :to(level) { level } else { none }

// Where the link leads, if that isn't the wall that's open.
pub live linked_elsewhere = if @linked_level == play.level { none } else { @linked_level }

// The address never names another wall than this one, except while that link is being asked about.
tested claim if @linked_elsewhere is some(linked) { play.asked_for == linked }

// This opens the first game before anything is drawn. Later, Back and Forward may bring the page
// back just as it was left. If the kept wall has changed meanwhile, a landing on this page's old
// game would replace it.
task follow_address {
  open(is_bare_reload: is_bare_reload())
  loop {
    await Window.wait_for(["pagehide"])
    kept_on_leaving = keeping.stored_text()
    await Window.wait_for(["pageshow"])
    if keeping.stored_text() != kept_on_leaving { catch_up() }
  }
}

// A tab that's reloaded on a bare linked wall stays there, and leaves alone whatever another tab
// has kept meanwhile.
fn open(is_bare_reload: Bool = false) {
  claim never uses Storage.set

  @link = linking.read()
  scoring.read()
  kept = if is_bare_reload { none } else { keeping.restore() }
  play.open(kept else Attempt(level_to_start()))
  @opened_level = play.level

  // A link has to ask, since the first landing on its wall would replace the one that's kept.
  if @linked_elsewhere is some(linked) { play.ask_about(linked) }
}

fn level_to_start() -> Level {
  @linked_level else scoring.scores.first_unfinished() else play.any_surprise()
}

fn catch_up() {
  aiming.drop_aim()
  sheets.close()
  open()

  // A question may have been open already, with the focus on its other answer.
  if play.is_asking { Window.focus("keep-painting") }
}

// A bad link is spent at the next throw or change of walls, and a good one once the player has
// settled on another wall.
live is_link_spent = if @has_bad_link {
  play.flight is not none or @opened_level != play.level
} else {
  @linked_elsewhere is not none and not play.is_asking
}

task drop_spent_link {
  run while @is_link_spent

  linking.drop()
  @link = :absent
}

// While the linked wall is open and still bare, the tab keeps a note of that for a reload to find.
live bare_note: Text? = if @linked_level == play.level and play.game.splashes.is_empty() {
  query_for(play.level)
} else {
  none
}

task keep_bare_note {
  restart on @bare_note

  // A tab's pages share one note, so a page that's brought back has to write its own again. If it
  // can't be saved, a reload is taken for a first visit, which at worst asks.
  loop {
    _ = Storage.set(:session, bare_key, @bare_note)
    await Window.wait_for(["pageshow"])
  }
}

// The note outlasts the page, so it's still there if the tab leaves and opens the link afresh.
fn is_bare_reload() -> Bool {
  linking.read() is :to(linked)
    and Storage.get(:session, bare_key) == query_for(linked)
    and window.performance.get_entries_by_type("navigation")
      .any(entry => entry.as<PerformanceNavigationTiming>()?.type == :reload)
}
