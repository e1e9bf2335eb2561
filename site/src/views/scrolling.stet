import browser

// Scrolls its dialog so that the control that got this event stays under the finger, though what's
// above it is about to grow or shrink.
pub action hold_still(handle: EventHandle) {
  overlap if running

  control = browser.event_of(handle)?.target?.as<HTMLElement>() else return
  before = control.get_bounding_client_rect().top
  await next_draw()
  if control.closest("dialog") is some(sheet) {
    sheet.scroll_top += control.get_bounding_client_rect().top - before
  }
}
