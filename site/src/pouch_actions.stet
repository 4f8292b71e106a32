// What staff can do with a pouch that's in the cabinet.
import icons { Icon }
import ../../src/cabinet { Summary }
import ./details_dialog { DetailsDialog }
import ./entry_dialogs { HandoverDialog, OpeningDialog, WriteOffDialog }

type Job = open | hand_back | write_off | correct

pub view PouchActions(pouch: Summary) {
  var job: Job? = none

  if pouch.is_in_cabinet {
    <button class="ghost" on.click={@job = :correct}><Icon name={icons.pencil}/>"Edit"</button>
    if pouch.standing is :missing {
      <button class="ghost" on.click={@job = :write_off}>
        <Icon name={icons.search_x}/>"Write off"
      </button>
    } else {
      <button class="ghost" on.click={@job = :hand_back}>
        <Icon name={icons.handshake}/>"Hand back"
      </button>
    }
    <button class="primary" on.click={@job = :open}>
      <Icon name={icons.scissors}/>"Record opening"
    </button>
  }

  // An open form stays if a colleague hands the key back, so that the server can say what happened.
  match @job {
    some(:open) => <OpeningDialog pouch={pouch} on.close={@job = none}/>
    some(:hand_back) => <HandoverDialog pouch={pouch} on.close={@job = none}/>
    some(:write_off) => <WriteOffDialog pouch={pouch} on.close={@job = none}/>
    some(:correct) => <DetailsDialog pouch={pouch} on.close={@job = none}/>
    none => {}
  }
}
