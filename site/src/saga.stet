// The dialog that tells of the year so far and of past years, and in which a new year is begun.
import icons { Icon }
import widgets/toasts
import ./another_year { AnotherYear, begin_year }
import ./dialogs
import ./game
import ./hindsight { BestPlan }
import ./past { PastYears }
import ./record { Record }
import ./rules/best_plan { year_to_try }
import ./words

pub view Saga() {
  live year = game.year
  var wants_plan = false

  <dialogs.Frame
    title="The saga of the year {@year.number}"
    class="saga"
    aria-label="The saga of the year"
  >
    if @year.is_over() {
      <p class="byname">"They call you " <b>{words.byname(@year.stars())}</b></p>
    }
    if @year.log.is_empty() {
      <p class="empty">"There's nothing to tell until you've cut a whale."</p>
    } else {
      <Record/>
      <div class="sum">
        <p>{words.summary(@year)}</p>
        <button on.click={await copy_saga()}>
          <Icon name={icons.clipboard}/>"Copy for a friend"
        </button>
        if @year.is_over() and not @wants_plan {
          <button on.click={@wants_plan = true}>
            <Icon name={icons.route}/>"See the best plan"
          </button>
        }
      </div>
    }
    if @year.is_over() and @wants_plan {
      <BestPlan on.try_plan={begin_year(year_to_try(@year, value))}/>
    }
    <AnotherYear/>
    // This comes last, so that however long it grows, it pushes nothing out of reach.
    if past.annals.outcomes.size > 0 { <PastYears/> }
  </dialogs.Frame>
}

fn copy_saga() {
  if await Clipboard.write(words.boast(game.year)) {
    toasts.show("Copied.", kind: :success)
  } else {
    toasts.show("This browser wouldn't copy it.", kind: :error)
  }
}
