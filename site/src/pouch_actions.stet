// What staff can do with a pouch until its log is closed.
import icons { Icon }
import ../../src/account { Me }
import ../../src/cabinet { Summary }
import ./details_dialog { DetailsDialog }
import ./entry_dialogs { HandoverDialog, OpeningDialog, WriteOffDialog }
import ./loan_dialogs { ExtensionDialog, LoanHandoverDialog, SignKeyInDialog, SignKeyOutDialog }

type Job =
  | open
  | hand_back
  | write_off
  | correct
  | sign_key_out
  | sign_key_in
  | extend
  | hand_back_loan
  | write_off_loan

pub view PouchActions(pouch: Summary, me: Me) {
  var job: Job? = none

  if pouch.is_log_open {
    <button class="ghost" on.click={@job = :correct}><Icon name={icons.pencil}/>"Edit"</button>
  }
  if pouch.loan is not none {
    if me.may.has(:write_off_loans) {
      <button class="ghost" on.click={@job = :write_off_loan}>
        <Icon name={icons.search_x}/>"Write off"
      </button>
    }
    <button class="ghost" on.click={@job = :hand_back_loan}>
      <Icon name={icons.handshake}/>"Hand back"
    </button>
    <button class="ghost" on.click={@job = :extend}>
      <Icon name={icons.calendar_plus}/>"Extend"
    </button>
    <button class="primary" on.click={@job = :sign_key_in}>
      <Icon name={icons.log_in}/>"Sign key in"
    </button>
  } else if pouch.is_log_open {
    if pouch.standing is :missing {
      <button class="ghost" on.click={@job = :write_off}>
        <Icon name={icons.search_x}/>"Write off"
      </button>
    } else {
      <button class="ghost" on.click={@job = :hand_back}>
        <Icon name={icons.handshake}/>"Hand back"
      </button>
    }
    <button class="ghost" on.click={@job = :sign_key_out}>
      <Icon name={icons.log_out}/>"Sign key out"
    </button>
    <button class="primary" on.click={@job = :open}>
      <Icon name={icons.scissors}/>"Record opening"
    </button>
  }

  // An open form stays if a colleague hands the key back, so that the server can say what happened.
  match @job {
    some(:open) => <OpeningDialog pouch={pouch} on.close={@job = none}/>
    some(:hand_back) => <HandoverDialog pouch={pouch} on.close={@job = none}/>
    some(:write_off) => <WriteOffDialog pouch={pouch} was_out={false} on.close={@job = none}/>
    some(:correct) => <DetailsDialog pouch={pouch} on.close={@job = none}/>
    some(:sign_key_out) => <SignKeyOutDialog pouch={pouch} on.close={@job = none}/>
    some(:sign_key_in) => <SignKeyInDialog pouch={pouch} on.close={@job = none}/>
    some(:extend) => <ExtensionDialog pouch={pouch} on.close={@job = none}/>
    some(:hand_back_loan) => <LoanHandoverDialog pouch={pouch} on.close={@job = none}/>
    some(:write_off_loan) => <WriteOffDialog pouch={pouch} was_out={true} on.close={@job = none}/>
    none => {}
  }
}
