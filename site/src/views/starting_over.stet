// Throwing a life away, which is only done once the player has agreed.
import widgets/dialog
import ../session
import ./chapter

// This takes the place of GoOn, in a chapter where the only way on is a new life.
pub view StartOver(label: Str) {
  <button class="primary go-on" on.click={ask()}>{label}</button>
}

pub action ask() {
  skip if running

  seen = copy session.saved
  is_sure = await dialog.confirm(
    "Go back to being twelve?",
    detail: "Everything that you’ve told will be untold.",
    accept: "Go back to the picnic",
    decline: "Keep this life",
  )

  if not is_sure { return }
  session.start_over(seen)
  await chapter.show_heading()
}
