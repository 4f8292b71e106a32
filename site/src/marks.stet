// The small labels that stand for a seal, a hook or a pouch's state on every screen.
import icons { Icon }
import widgets/relative_time { RelativeTime }
import ../../src/cabinet { Standing, Summary }
import ../../src/history { ShownSeal }

pub view SealTag(seal: ShownSeal, is_broken: Bool = false) {
  match seal {
    :number(number) => <span class="seal" class.broken={is_broken}>{number}</span>
    :concealed => <span class="seal" role="img" aria-label="A hidden number">"••••••"</span>
    :unsealed => <strong class="danger">"no intact seal"</strong>
    :missing => <strong class="danger">"an empty hook"</strong>
  }
}

pub view HookTag(hook: Str) { <span class="hook">{hook}</span> }

pub table standing_label(standing: Standing) -> Str {
  :missing        => "Missing"
  :unsealed       => "Unsealed"
  :overdue        => "Overdue"
  :unexplained    => "Unexplained mismatch"
  :out            => "Out"
  :needs_new_seal => "Needs a new seal"
  :sealed         => "Sealed"
  :handed_back    => "Handed back"
  :written_off    => "Written off"
}

pub view StandingBadge(standing: Standing) {
  label = standing_label(standing)

  match standing {
    :sealed => <span class="badge success"><Icon name={icons.shield_check}/>{label}</span>
    :out => <span class="badge primary"><Icon name={icons.log_out}/>{label}</span>
    :handed_back | :written_off => <span class="badge">{label}</span>
    else => <span class="badge danger"><Icon name={icons.triangle_alert}/>{label}</span>
  }
}

pub view LastChecked(pouch: Summary) {
  <span class="last-checked">
    if pouch.last_checked is some(at) { <RelativeTime at={at} is_past={true}/> } else { "never" }
    if pouch.is_due { " " <span class="badge warning">"Due"</span> }
  </span>
}
