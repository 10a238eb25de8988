// The rules, which open over any screen.
import icons { Icon }
import widgets/dialog
import ../../share/letters { max_wax }
import ../../share/ring { seats_needed }
import ../../share/verdict { forgeries_needed }

pub view HowToPlay() {
  var is_open = false

  <button class="ghost" aria-label="How to play" on.click={@is_open = true}>
    <Icon name={icons.scroll_text}/>
    <span class="rules-label">"How to play"</span>
  </button>
  if @is_open {
    <dialog.Sheet side={:right} class="rules" aria-label="The rules" on.close={@is_open = false}>
      <div class="stack">
        <div class="row">
          <h2>"How to play"</h2>
          <button class="icon ghost end" aria-label="Close the rules" on.click={@is_open = false}>
            <Icon name={icons.x}/>
          </button>
        </div>
        <Rules/>
      </div>
    </dialog.Sheet>
  }
}

view Rules() {
  <p>
    "The court sits in a ring, and one of you is secretly a forger. Each of three rounds goes like this:"
  </p>
  <ol>
    <li>
      <strong>"Seal."</strong>
      " Write the name of a castle gate, and seal it with 1 to {max_wax} drams of wax."
    </li>
    <li>
      <strong>"Carry."</strong>
      " Each letter passes through the next two courtiers. They feel its weight, and may open it. Every opening adds one dram. Only the forger can change the gate."
    </li>
    <li>
      <strong>"Tell."</strong>
      " The third courtier receives the letter and reads it. Then everyone says what they weighed and read. Anyone may lie."
    </li>
    <li>
      <strong>"Debate."</strong>
      " The stories are set side by side, and any two that can't both be true are marked."
    </li>
  </ol>
  <p>"The second round runs the other way around the ring. After the third, everyone votes."</p>
  <h3>"Who wins"</h3>
  <p>
    "The forger wins by changing at least {forgeries_needed} letters and not being accused. Otherwise the court wins. The most votes accuse, and a tie accuses nobody."
  </p>
  <h3>"The accomplice"</h3>
  <p>
    "With {seats_needed(true)} or more seated, the host can choose to play with an accomplice. That courtier is told who the forger is, and nothing more. The forger isn't told who helps them, and the two have no private talk."
  </p>
  <p>
    "The accomplice plays as anyone does, and can't change a gate. They win just when the forger does. The court must still accuse the forger, so accusing the accomplice is accusing the wrong person."
  </p>
  <h3>"Advice with no accomplice"</h3>
  <p>
    "If you're honest, tell the truth. With no accomplice, the forger is then one side of every dispute, and you only have to work out which."
  </p>
  <p>
    "If you're the forger and have no accomplice, every forgery will start a dispute. Try to have them all with the same neighbor, and be more convincing than they are."
  </p>
  <h3>"Advice with an accomplice"</h3>
  <p>
    "If you're the accomplice, start disputes far from the forger. Lie about a gate that you wrote or received, and the letter may look forged. If you can guess what a forged letter first said, claim that you received that. Being accused yourself keeps the forger safe."
  </p>
  <p>
    "If you're honest, still tell the truth, since two honest and truthful courtiers never dispute. But a liar may be only the accomplice, and a letter with no dispute may be forged. Every forgery adds a dram, so ask who could have opened two of the letters that they carried."
  </p>
  <p>
    "If you're the forger, forge your {forgeries_needed} letters as ever. Someone who lies for no reason may be your friend, so let them draw the votes."
  </p>
}
