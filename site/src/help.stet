// The dialog that tells how to play.
import widgets/shortcuts
import ./bat { Bat, WaveBadge }
import ./branches { Branches }
import ./keys { listed_commands }
import ./layout { frame_around, hexagon, place }
import ./modal { Modal }
import ./sketch { read_sketch }

const example = read_sketch(`
  1/  3-  2\
    ..  ..  1-
  `)

pub view Help(on.close) {
  <Modal title="How to play" on.close={on.close()}>
    <p>
      "At dusk the bats leave in waves. To unfold, a bat needs the cells on two opposite sides to be "
      "empty, and every bat that has room goes at once. Work out each bat’s " <b>"wave"</b>
      " and which way its " <b>"wings"</b> " open."
    </p>
    <figure>
      <Example/>
      <figcaption>
        "Nothing blocks the two 1s. The 2 waits for the 1 below it. The 3 has a 1 and a 2 at its "
        "wingtips, and goes one wave after the later of them."
      </figcaption>
    </figure>
    <ul>
      <li>"Gaps in the comb and the open sky around it both count as empty."</li>
      <li>"No roost is deadlocked, so two bats never wait for each other."</li>
      <li>"Solid numbers and golden wings are given. Yours are ringed, or blue."</li>
      <li>"Wings are always given if another direction would mean the same wave."</li>
      <li>"Each roost has one answer, and you never need to guess."</li>
    </ul>
    <p>
      "Until you know a bat’s wave, you can make a " <b>"note"</b> ". Press " <b>"Not before"</b>
      " (key N) or " <b>"By"</b> " (key B), and then a number. “3+” means wave 3 or later, “≤5” "
      "means by wave 5, and “3–5” means both. Note the same limit again to take it off. Warnings "
      "count your notes, and hints start from your notes and the wings that you’ve ruled out."
    </p>
    <p>
      "When a hint finds a mistake, " <b>"Go back"</b>
      " takes back all your moves since the roost last had nothing wrong."
    </p>
    <details>
      <summary>"Keyboard"</summary>
      <p>"The arrows pick a bat, and a digit gives it a wave, or a limit after N or B."</p>
      <shortcuts.Sheet commands={listed_commands}/>
    </details>
  </Modal>
}

view Example() {
  live frame = frame_around(example.keys())

  <svg viewBox={@frame.view_box()} aria-hidden="true">
    for cell in example.keys() key cell {
      <path class="hollow" d={hexagon} transform={place(cell)}/>
    }
    <Branches cells={example.keys()}/>
    for cell in example.keys() key cell {
      mark = example[cell]
      <g transform={place(cell)} data-wave={mark.wave}>
        <Bat mark={mark} clue={mark}/>
        if mark.wave is some(wave) { <WaveBadge wave={wave} is_given={true}/> }
      </g>
    }
  </svg>
}
