// A game about rescuing ancient belongings from a melting snow patch.
import widgets/dialog
import widgets/toasts
import ./commands
import ./game
import ./views/field { Field }
import ./views/gallery { Gallery }

view Page() {
  <div class="game dark" on.keydown={commands.press(event)}>
    if game.week.is_over() and game.before is none { <Gallery/> } else { <Field/> }
    <dialog.ConfirmDialog/>
    <toasts.ToastList/>
  </div>
}
