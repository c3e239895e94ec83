// The rules, for anyone who wants them all in one place.
import widgets/shortcuts
import ./dialogs
import ./keys

pub view Help() {
  <dialogs.Frame title="How to play" class="help" aria-label="How to play">
    <ol>
      <li>
        <b>"You choose a need. "</b>
        "A year has seven whales and seven needs, and each whale meets one, however little you keep. The need sets what meat, blubber and bone are worth to you. "
        "Each shows the best possible at this whale, but a later whale may suit it better. Once you begin cutting, the need is fixed, and the blue whale gets the one that's left."
      </li>
      <li>
        <b>"You cut. "</b>
        "There's one straight cut for each neighbor, so there's a portion for everyone. Cuts can slant, but can't cross. "
        "No unit of meat, blubber or bone is ever split or lost."
      </li>
      <li>
        <b>"They choose. "</b>
        "Each in turn takes the remaining portion that's worth most to them, or on a tie the one nearest the head. "
        "Their tastes are no secret and never change, so you can see beforehand where each will go."
      </li>
      <li>
        <b>"You keep what's left. "</b>
        "Its units are ringed on the whale, and its worth to you is your score. The trick is to tempt each neighbor with what they prize and you don't."
      </li>
      <li>
        <b>"They remember. "</b>
        "A fair share is an even part of the whole whale, by a person's own tastes. Anyone who gets less goes to the front "
        "of the line for the next whale, which may help you or hinder you."
      </li>
    </ol>
    <p>
      "With the keyboard, the arrows choose a need and Enter begins cutting. Then Tab goes to each end and middle of a cut, and the left and right arrows move it."
    </p>
    <shortcuts.Sheet commands={keys.commands}/>
  </dialogs.Frame>
}
