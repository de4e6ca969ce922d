// A game about rescuing ancient belongings from a melting snow patch.
import widgets/dialog
import widgets/toasts
import ./views/field { Field }

view Page() {
  <div class="game dark">
    <Field/>
    <dialog.ConfirmDialog/>
    <toasts.ToastList/>
  </div>
}
