// A game about rescuing ancient belongings from a melting snow patch.
import widgets/dialog
import widgets/toasts
import ./commands
import ./game
import ./views/field { Field }
import ./views/gallery { Gallery }
import ./views/winter { Winter }

// Every question is one that closes when its game changes, so no answer is taken for another game.
claim never uses dialog.confirm except [game.ask]

view Page() {
  <div class="game dark" on.keydown={commands.press(event)}>
    if game.season.is_under_way() or game.before is not none {
      <Field/>
    } else if game.season.is_winter {
      <Winter/>
    } else {
      <Gallery/>
    }
    <dialog.ConfirmDialog/>
    <toasts.ToastList/>
  </div>
}
