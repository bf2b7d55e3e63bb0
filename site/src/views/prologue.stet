import ./chapter { GoOn, Heading }

pub view Prologue() {
  <Heading title="The grit"/>
  <p>
    "It took about four seconds. Edie’s brother Colin, who is seven, will be shut in the car "
    "for it. No grown-up thinks to look at your hands."
  </p>
  <p>
    "You will be asked for this story eight times in your life, and you don’t have to tell it "
    "quite the way it happened."
  </p>
  <ul class="rules">
    <li>
      "Tell a detail the same way "
      <strong>"twice running"</strong>
      ", and it becomes what you remember."
    </li>
    <li>
      "People keep "
      <strong>"exactly what they last heard"</strong>
      ", and some will hear it again."
    </li>
    <li>"Edie saw " <strong>"all of it"</strong> "."</li>
  </ul>
  <GoOn label="Grow up"/>
}
