// Changing the ranch from a control that has no place of its own to say why it was refused.
import widgets/toasts
import ../permits { Refusal }
import ../rules/ranch { Ranch }
import ../state

// Makes a change, or else says why not. Returns whether it was made.
pub fn try_change<E>(make_change: fn(edit Ranch) fails E) -> ignorable Bool fails E {
  state.change(ranch => make_change(edit ranch)) catch Refusal(why) {
    refuse(why)
    return false
  }

  true
}

pub fn refuse(why: Refusal) { toasts.show("{why}", kind: :error) }
