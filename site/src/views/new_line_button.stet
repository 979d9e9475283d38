// The way to give up the whole line, which asks first.
import widgets/dialog
import ../keeper

action start_new_line() {
  skip if running

  detail =
    "This forgets every father so far, any sons on offer, the logbook, and any eggs in the tank."
  if await dialog.confirm(
    "Start a new line?",
    detail: detail,
    accept: "Start again",
    is_destructive: true,
  ) {
    keeper.start_new_line()
  }
}

pub view NewLineButton() {
  <button class="ghost small" on.click={start_new_line()}>"Start a new line"</button>
}
