// The museum case that ends the game.
import ../game
import ../rules/catalog { Owner }
import ../rules/find { Find }
import ../rules/museum { Group }
import ../words
import ./fates { Fates }
import ./portrait { Portrait }

table title(owner: Owner) -> Str {
  :traveler  => "The traveler, about AD 300"
  :hunter    => "The hunter, about AD 600"
  :child     => "The child, about AD 850"
  :dairymaid => "The dairymaid, about AD 1100"
  :hauler    => "The sled, about AD 1250"
}

table story(owner: Owner) -> Str {
  :traveler  => "Someone crossed the pass in shoes made for a warmer country, and sat down here to change them."
  :hunter    => "Reindeer climb onto the snow to escape the flies. Someone lay in wait for them, and left in a hurry."
  :child     => "Children crossed these mountains too. One of them stopped to play, until a voice called from up ahead."
  :dairymaid => "A bundle slipped off a packhorse on the way to the summer farm. Nobody missed it until milking time."
  :hauler    => "It broke a day's walk from the nearest roof. Its owner shouldered the load and went on."
}

live is_expedition = game.log.kind == :expedition

pub view Gallery() {
  live finds = game.season.finds
  live score = museum.score(@finds)

  <main class="gallery">
    <header>
      <hgroup>
        <p class="eyebrow">"What the Ice Lets Go · Snow patch {game.log.patch}"</p>
        <h1 tabindex="-1" autofocus>{museum.verdict(@score)}</h1>
        <p class="tally">
          "{museum.saved(@finds).size} saved · {museum.lost(@finds).size} lost · {museum.buried(@finds).size} buried"
        </p>
      </hgroup>
      <p class="total">
        <b class="score">"{@score}"</b>
        " points"
        <small class="best">
          "Your best{if @is_expedition { " expedition" } else { "" }} here: {game.log.best_score()}"
        </small>
      </p>
      <div class="row">
        <button on.click={game.begin(game.log.patch, game.log.kind)}>"Try this patch again"</button>
        if @is_expedition {
          <button on.click={game.begin(game.log.patch, :week)}>"Play a week here"</button>
        } else {
          <button on.click={game.begin(game.log.patch, :expedition)}>
            "Start an expedition here"
          </button>
        }
        <button class="primary" on.click={game.begin(game.log.next_patch(), game.log.kind)}>
          "Go to a new patch"
        </button>
      </div>
    </header>
    <Case finds={@finds}/>
    <div class="absent">
      <Fates heading="Lost" finds={museum.lost(@finds)} if_none="Nothing was lost."/>
      <Fates
        heading="Buried by the first snow"
        finds={museum.buried(@finds)}
        if_none="The ice kept nothing back."
      />
    </div>
  </main>
}

view Case(finds: List<Find>) {
  live strays = museum.strays(finds)

  <div class="case">
    for group in museum.groups(finds) { <GroupBay group={group}/> }
    if not @strays.is_empty() {
      <section class="bay strays" class.broad={@strays.size > 3}>
        <Exhibits finds={@strays} is_grouped={false}/>
        <div class="placard">
          <h2>"Owners unknown"</h2>
          <p>"It takes two belongings, each photographed where it lay, to tell anyone's story."</p>
        </div>
      </section>
    }
    if museum.saved(finds).is_empty() {
      <section class="bay">
        <div class="placard">
          <h2>"Nothing was lifted"</h2>
          <p>"Dig a find free, photograph it and lift it, and it will have a place here."</p>
        </div>
      </section>
    }
  </div>
}

view GroupBay(group: Group) {
  <section class="bay group">
    <Exhibits finds={group.finds} is_grouped={true}/>
    <div class="placard">
      <h2>{title(group.owner)}</h2>
      <p>{story(group.owner)}</p>
      <p class="bonus">"Proved to belong together: +{group.points()}"</p>
    </div>
  </section>
}

view Exhibits(finds: List<Find>, is_grouped: Bool) {
  <ul class="exhibits">
    for found in finds key found.kind {
      <li>
        <Portrait found={found}/>
        <span class="caption">{words.caption(found)}</span>
        if @is_expedition and found.lifted_in is some(year) {
          <span class="lifted">"Lifted in the {words.ordinal(year).lower_ascii()} summer"</span>
        }
        if not is_grouped {
          <small>
            if found.is_recorded() { "photographed, but alone" } else { {words.record(found)} }
          </small>
        }
      </li>
    }
  </ul>
}
