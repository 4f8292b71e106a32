// A mismatch's clue, in words.
import icons { Icon }
import ../../src/clues { Clue }

pub view ClueLine(clue: Clue) {
  <p class="clue"><Icon name={icons.search}/><span><ClueText clue={clue}/></span></p>
}

view ClueText(clue: Clue) {
  match clue {
    :expected_found_again(
      number
    ) => "Entry {number} found the expected seal after all, so this may be a misreading."
    :here_before(
      number
    ) => "The seal that was found had been on this pouch before, in entry {number}."
    :from_other_pouch(id, property) => {
      "The seal that was found was first logged on " <a href="/pouches/{id}">{property}</a> "."
    }
    :never_fitted => "Nobody recorded fitting the seal that was found."
  }
}
