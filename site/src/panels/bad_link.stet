// Says that the page was opened by a bad link. It takes no room, so nothing moves as it goes.
pub view BadLink() {
  <div class="over-scene"><p id="bad-link" role="alert">"That link doesn't lead to a wall"</p></div>
}
