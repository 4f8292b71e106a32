// A pouch's entries, newest first. Each mismatch is drawn between the two entries that bound it.
import icons { Icon }
import locale
import ../../src/account { Me }
import ../../src/history { History, Kind, ShownEntry }
import ./marks { SealTag }
import ./mismatch_card { MismatchCard }
import ./note_views { AddNote, NoteList }

pub view Timeline(log: History, me: Me) {
  <ol class="timeline reading-width">
    for entry in log.entries.reversed() {
      <li>
        <EntryRow entry={entry}>
          if me.may.has(:add_notes) { <AddNote pouch_id={log.pouch.id} number={entry.number}/> }
        </EntryRow>
        if entry.mismatch is not none {
          clue = log.clues.get(entry.number)
          <div class="between">
            <MismatchCard pouch_id={log.pouch.id} entry={entry} me={me} clue={clue}/>
          </div>
        }
      </li>
    }
  </ol>
}

pub table verb(kind: Kind) -> Str {
  :lodged      => "Lodged"
  :opened      => "Opened"
  :checked     => "Checked"
  :handed_back => "Handed back"
  :written_off => "Written off"
  :signed_out  => "Signed out"
  :signed_in   => "Signed in"
  :extended    => "Extended"
}

view EntryRow(entry: ShownEntry, children: view()) {
  <span class="dot" class.quiet={entry.kind is :checked}>
    match entry.kind {
      :lodged => <Icon name={icons.key_round}/>
      :opened => <Icon name={icons.scissors}/>
      :checked => <Icon name={icons.eye}/>
      :handed_back => <Icon name={icons.handshake}/>
      :written_off => <Icon name={icons.search_x}/>
      :signed_out => <Icon name={icons.log_out}/>
      :signed_in => <Icon name={icons.log_in}/>
      :extended => <Icon name={icons.calendar_plus}/>
    }
  </span>
  <div class="entry">
    <div class="what">
      <h3>"{verb(entry.kind)} by {entry.author}"</h3>
      <div class="row">
        <small class="muted">"Entry {entry.number} · {locale.date_time(entry.at)}"</small>
        if entry.is_late { <span class="badge warning">"Late"</span> }
        children()
      </div>
      if entry.due is some(due) {
        <p class="loan">
          if entry.holder is some(holder) {
            "To " <strong>{holder}</strong> ", due back "
          } else {
            "Now due back "
          }
          <strong>{locale.date_time(due)}</strong>
        </p>
      }
      if entry.reason is some(reason) { <p>{reason}</p> }

      // The notes on a mismatch are in its card.
      if entry.mismatch is none { <NoteList list={entry.notes}/> }
    </div>
    <Seals entry={entry}/>
  </div>
}

view Seals(entry: ShownEntry) {
  <p class="seals">
    if entry.found is some(found) {
      was_broken = entry.kind is not :checked and found is :number(_) | :concealed
      <span>
        if was_broken { "Broke " } else { "Found " } <SealTag seal={found} is_broken={was_broken}/>
      </span>
      " "
    }
    if entry.fitted is some(fitted) { <span>"Fitted " <SealTag seal={fitted}/></span> }
  </p>
}
