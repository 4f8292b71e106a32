// A pouch's entries, newest first. Each mismatch is drawn between the two entries that bound it.
import icons { Icon }
import locale
import ../../src/history { History, Kind, ShownEntry }
import ./marks { SealTag }
import ./mismatch_card { MismatchCard }

pub view Timeline(log: History) {
  <ol class="timeline reading-width">
    for entry in log.entries.reversed() {
      <li>
        <EntryRow entry={entry}/>
        if entry.mismatch is not none { <div class="between"><MismatchCard entry={entry}/></div> }
      </li>
    }
  </ol>
}

pub table verb(kind: Kind) -> Str {
  :lodged      => "Lodged"
  :opened      => "Opened"
  :checked     => "Checked"
  :handed_back => "Handed back"
}

view EntryRow(entry: ShownEntry) {
  <span class="dot" class.quiet={entry.kind is :checked}>
    match entry.kind {
      :lodged => <Icon name={icons.key_round}/>
      :opened => <Icon name={icons.scissors}/>
      :checked => <Icon name={icons.eye}/>
      :handed_back => <Icon name={icons.handshake}/>
    }
  </span>
  <div class="entry">
    <div class="what">
      <h3>"{verb(entry.kind)} by {entry.author}"</h3>
      <small class="muted">"Entry {entry.number} · {locale.date_time(entry.at)}"</small>
      if entry.reason is some(reason) { <p>{reason}</p> }
    </div>
    <Seals entry={entry}/>
  </div>
}

view Seals(entry: ShownEntry) {
  <p class="seals">
    if entry.found is some(found) {
      was_broken = entry.kind is not :checked and found is :number(_) | :concealed
      <span>
        if was_broken { "Broke " } else { "Found " } <SealTag seal={found} is_broken={was_broken}/>
      </span>
      " "
    }
    if entry.fitted is some(fitted) { <span>"Fitted " <SealTag seal={fitted}/></span> }
  </p>
}
