// The choice of which need the whale on the beach will meet.
import icons { Icon }
import ./art/tokens { Likings }
import ./game

pub fn focus_selected() { Window.focus("need-{game.selected.name}") }

pub view Choice(on.begin) {
  <form class="choice" on.submit={on.begin()}>
    <fieldset class="offers" aria-label="The need that this whale will meet">
      for offer in game.offers key offer.stranding.need {
        need = offer.stranding.need
        <label class="offer">
          <input
            type="radio"
            id="need-{need.name}"
            name="need"
            autofocus={need == game.year.suggested_need()}
            checked={need == game.selected}
            on.change={game.select(need)}
          />
          <b>{need.title}</b>
          <Likings tastes={need.tastes}/>
          <span class="best">"best " <strong>"{offer.best}"</strong></span>
          if need == game.year.planned_need(game.year.whale) {
            <span class="planned">"planned"</span>
          }
        </label>
      }
    </fieldset>
    <p>
      "Each need shows what the goods would be worth to you, and the best possible here. You meet each just once a year."
    </p>
    <button class="primary">"Begin cutting"<Icon name={icons.arrow_right}/></button>
  </form>
}
