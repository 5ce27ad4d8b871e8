// Turning down what the reviewer has entered in a field.
import widgets/toasts

// Each key can be refused, so the last reason gives way to this one. Only a toast that has a button
// can be taken back, which happens when its action is stopped.
pub action refuse(reason: Text) {
  restart if running

  _ = await toasts.show_with_button(reason, "OK", kind: :warning, duration: 5s)
}
