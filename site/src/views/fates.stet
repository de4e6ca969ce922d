// A list of finds and what became of each, for the winter page and the museum case.
import ../game
import ../rules/find { Find }
import ../rules/museum
import ../words
import ./portrait { Portrait }

pub view Fates(heading: Str, finds: List<Find>, if_none: Str) {
  <section aria-label={heading}>
    <h2>{heading}</h2>
    if finds.is_empty() { <p class="muted">{if_none}</p> }
    <ul>
      for found in finds key found.kind {
        <li>
          <span class="picture" class.gone={found.fate != :saved}><Portrait found={found}/></span>
          {words.fate(found, game.log.kind)}
        </li>
      }
    </ul>
    for group in museum.groups(finds) {
      <p class="bonus">{words.group_caption(group)}</p>
    }
  </section>
}
