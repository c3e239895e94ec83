// The best plan for a finished year, beside the player's. It's only worked out while it's shown.
import fields
import icons { Icon }
import worker
import extra/data_table
import ./game
import ./rules/best_plan { Appraisal, Appraisals, appraise, total }
import ./rules/offer { Offer, offers_at }
import ./rules/people { Need }
import ./rules/stranding { Stranding }
import ./rules/whales { Whale }

pub view BestPlan(on.try_plan: Appraisal) {
  var whales_done = 0
  var appraisals: Appraisals? = none

  task work_out {
    run while game.year.is_over()
    restart on game.year

    (@whales_done, @appraisals) = (0, none)
    year = copy game.year
    var offers = List<List<Offer>>()
    for entry in year.log {
      offers.push(await every_offer_at(entry.stranding))
      @whales_done += 1
    }

    @appraisals = appraise(year, offers)
    Window.scroll_into_view("best-plan")
  }

  <section id="best-plan" class="plan" aria-label="The best plan" tabindex="-1" autofocus>
    <div role="status">
      match @appraisals {
        none => <p>"Trying every need at every whale: {@whales_done} of {Whale.all.size} done."</p>
        some(found) => if total(found.best) > total(found.mine) {
          <p>"The best plan totals {total(found.best)}, and yours {total(found.mine)}."</p>
          <p class="caveat">
            "That's for the queues that this year had. Other cuts can leave other queues, so you may not reach it."
          </p>
        } else {
          <p>"No plan was better than yours."</p>
        }
      }
    </div>
    match @appraisals {
      none => <progress
        aria-label="Whales tried"
        max={Whale.all.size}
        value={@whales_done}
      ></progress>
      some(found) => if total(found.best) > total(found.mine) {
        <SideBySide appraisals={found}/>
        <button class="primary" on.click={on.try_plan(found.best)}>
          <Icon name={icons.rotate_ccw}/>"Try this plan"
        </button>
      }
    }
  </section>
}

// A worker leaves the page free. If none can be had, the page is held for one search at a time.
fn every_offer_at(stranding: Stranding) -> List<Offer> {
  if await worker.run(() => offers_at(stranding, Need.all)) is some(offers) { return offers }

  var offers = List<Offer>()
  for need in Need.all {
    await sleep(50ms)
    offers.extend(offers_at(stranding, [need]))
  }

  offers
}

pub data Comparison { whale: Text, mine: Text, best: Text, differs: Bool }
pub Comparison is fields.Fields

view SideBySide(appraisals: Appraisals) {
  live rows = Whale.all.map(whale => {
    (mine, best) = (appraisals.mine[Int(whale)], appraisals.best[Int(whale)])
    Comparison {
      whale: whale.title,
      mine: "{mine.need.title} {mine.best}",
      best: "{best.need.title} {best.best}",
      differs: mine.need != best.need,
    }
  })

  live columns = [
    data_table.column("whale", "Whale", sortable: false),
    data_table.column("mine", "Your plan", sortable: false),
    data_table.column("best", "Best plan", sortable: false),
  ]
  live table = data_table.table(@rows, row => row.whale, @columns)

  <data_table.Table
    table={@table}
    label="Each whale's need and its best possible"
    cards={false}
    class="plain-table plans"
  >
    view cell(row, field) {
      if field == "best" and row.differs {
        <strong>{row.best}</strong>
      } else {
        "{@table.cell_text(row, field)}"
      }
    }
  </data_table.Table>
}
