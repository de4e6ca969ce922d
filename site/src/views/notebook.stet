// The field notebook, which has a page for the selected find and a list of all those in sight.
import icons { Icon }
import ../commands
import ../game
import ../hand
import ../rules/dispatch
import ../rules/find { Find }
import ../rules/outlook
import ../words
import ./portrait { Portrait }

pub view Notebook() {
  if game.selected is some(index) { <FindPage index={index}/> }
  <ul class="finds" aria-label="Finds in sight" tabindex="-1">
    for index in game.in_sight {
      <li><FindRow index={index}/></li>
    }
    if game.in_sight.is_empty() {
      <li class="muted">"Nothing more is showing on the slope."</li>
    }
  </ul>
}

view FindPage(index: Int) {
  live found = game.season.finds[index]

  <section class="page light" aria-label="The selected find">
    <header>
      <h3>"{index + 1}. {words.name(game.season, @found)}"</h3>
      if outlook.stage(game.season, @found) != :shadow {
        <span class="facts">"{@found.kind.material.label} · {@found.condition()}% sound"</span>
      }
    </header>
    <Specimen found={@found}/>
    <p class="state">"{words.state(game.season, @found)}, {words.record(@found)}."</p>
    <div class="jobs">
      <button
        class.unready={dispatch.send(game.season, :blanket, @found) is none}
        on.click={commands.run(:shade)}
      >
        <Icon name={icons.umbrella}/>"Shade"
      </button>
      <button
        class.unready={dispatch.send(game.season, :digger, @found) is none}
        on.click={commands.run(:dig)}
      >
        <Icon name={icons.pickaxe}/>"Dig"
      </button>
      <button
        class.unready={game.season.photo_refusal(index) is not none}
        on.click={commands.run(:photograph)}
      >
        <Icon name={icons.camera}/>"Photograph"
      </button>
      <button
        class.unready={game.season.lift_refusal(index) is not none}
        on.click={commands.run(:lift)}
      >
        <Icon name={icons.hand}/>"Lift"
      </button>
    </div>
  </section>
}

// Under each part is the depth of its ice, or its condition once it's out.
view Specimen(found: Find) {
  live is_lying = found.fate is none

  <div class="specimen" class.photographed={found.is_recorded()}>
    <Portrait found={found} ice={if @is_lying { game.season.ice } else { none }}/>
    if found.exposed_count(game.season.ice) > 0 {
      <i class="hunch">{words.hunch(found.kind.owner)}</i>
    }
    <div class="parts">
      for i, part in found.parts key i {
        if part.is_exposed(game.season.ice) {
          <span>"{part.condition}%"</span>
        } else {
          <span class="frozen">"{part.cover(game.season.ice)} cm"</span>
        }
      }
    </div>
    if found.fate == :saved { <b class="stamp" aria-hidden="true">"Saved"</b> }
  </div>
}

view FindRow(index: Int) {
  live found = game.season.finds[index]
  live stage = outlook.stage(game.season, @found)

  <button class="plain find" aria-pressed={game.selected == index} on.click={game.select(index)}>
    <span class="tag tag-{@stage.name}">"{index + 1}"</span>
    <span class="name">{words.name(game.season, @found)}</span>
    if @found.is_recorded() {
      <span role="img" aria-label="photographed"><Icon name={icons.camera}/></span>
    }
    if @stage == :free { <span class="ready">"free"</span> }
    if outlook.threat(@found, hand.forecast.finds[index]) is some(threat) {
      <span class="threat" class.grave={threat is not :decay(_)}>{words.warning(threat)}</span>
    }
  </button>
}
