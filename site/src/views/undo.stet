// Makes a change that loses something that she entered, and offers to take it back.
import widgets/toasts
import ../rules/agenda { Change }
import ../today

pub action change(notice: Text, wanted: Change, reversal: Change) {
  overlap if running

  id = today.id
  today.change(wanted)
  if not await toasts.show_with_button(notice, "Undo") { return }
  if not today.change_on(id, reversal) {
    toasts.show("That can't be undone, since its day is gone.", kind: :warning)
  }
}
