// The picnic has just happened. In a small window, style.css gives each part of this view a row and
// puts the caption after the second, so keep `--prologue-rows` and `--caption-row` there in step.
import ../session
import ./chapter { GoOn, Heading }
import ./starting_over { StartOver }

pub view Prologue() {
  <Heading title="The grit"/>
  <p>
    "It took about four seconds. Edie’s brother Colin, who is seven, will be shut in the car "
    "for it. No grown-up thinks to look at your hands."
  </p>
  <p>
    "You will be asked for this story eight times in your life, and you don’t have to tell it "
    "quite the way it happened."
  </p>
  <ul class="rules">
    <li>
      "Tell a detail the same way "
      <strong>"twice running"</strong>
      ", and it becomes what you remember."
    </li>
    <li>
      "People keep "
      <strong>"exactly what they last heard"</strong>
      ", and some will hear it again."
    </li>
    <li>"Edie saw " <strong>"all of it"</strong> "."</li>
  </ul>
  if session.saved is none {
    <p role="alert">
      "There’s a life saved here that this page can’t read. A newer version may have saved it, "
      "so try reloading. It’s kept until you begin a new one."
    </p>
    <StartOver label="Begin a new life"/>
  } else {
    <GoOn label="Grow up"/>
  }
}
