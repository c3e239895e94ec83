// What's beside the beach: the story, the queue or the ledger, and the reasons for any pick that
// needs one.
import icons { Icon }
import ./art/figure { Portrait }
import ./art/tokens { GoodIcon, Likings }
import ./game
import ./ledger { Ledger }
import ./words

pub view Story() {
  live whale = game.stranding.whale

  <header class="story">
    <h2>{@whale.title}</h2>
    <p>
      "{words.arrival(@whale)} "
      <strong>
        if game.phase == :choosing {
          "Which of your needs will it meet?"
        } else {
          {words.wish(game.stranding.need)}
        }
      </strong>
    </p>
  </header>
}

// This stands in for the ledger while there are no portions.
pub view Queue() {
  <section class="reckoning" aria-label="Who has come">
    <h3>"They pick in this order"</h3>
    <ol class="queue">
      for neighbor in game.stranding.queue {
        <li>
          <Portrait person={neighbor}/>
          <div><b>{neighbor.title}</b><Likings tastes={neighbor.tastes}/></div>
        </li>
      }
    </ol>
    <p class="rule"><Legend/></p>
  </section>
}

view Legend() {
  "Under each name is what one "
  <GoodIcon good={:meat}/>
  " meat, "
  <GoodIcon good={:blubber}/>
  " blubber and "
  <GoodIcon good={:bone}/>
  " bone is worth to them. "
}

pub view Reckoning() {
  <section class="reckoning" aria-label="Who takes what">
    <Ledger/>
    <p class="rule">
      <Legend/>
      "Each takes the remaining portion that's worth most to them, or on a tie the one nearest the head. "
      "Anyone who gets less than a fair share picks earlier next time."
    </p>
    <ul class="notes" aria-live="polite">
      for sentence in words.ties(game.stranding, game.division) {
        <li class="tie"><Icon name={icons.scale}/>{sentence}</li>
      }
      // The best cuts were never made, so they change nobody's place in the queue.
      if game.phase != :reviewing {
        for sentence in words.slights(game.stranding, game.division) {
          <li class="slight"><Icon name={icons.cloud_lightning}/>{sentence}</li>
        }
      }
    </ul>
  </section>
}
