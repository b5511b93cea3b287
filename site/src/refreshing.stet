// For a screen that changes as time passes, such as when an arrival becomes overdue. Nothing is
// saved then, so following the server's changes doesn't show it, and it's the server's clock that
// counts.
pub fn keep_refreshing() {
  loop {
    await sleep(30s)
    Server.refresh()
  }
}
