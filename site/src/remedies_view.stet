// The ways to make the newcomer fit, each of which is applied by a click.
import icons { Icon }
import ./plan
import ./remedies { Offer, Remedy }
import ./shown
import ./wording

live offers = remedies.offers(plan.saved)

pub view Remedies() {
  // The offers are for the saved roadmap, so they'd mislead beside a preview.
  if shown.is_preview or not shown.report.shows_harm() { return }
  <section class="remedies">
    <h2>"Ways to spare the other promises"</h2>
    if @offers.is_empty() {
      <p>"None found."</p>
    } else {
      <div>
        for offer in @offers key offer.remedy { <OfferButton offer={offer}/> }
      </div>
    }
  </section>
}

view OfferButton(offer: Offer) {
  live standing = offer.newcomer.standing()

  <button class="plain" on.click={plan.apply(offer.change)}>
    <b>{describe(offer)}</b>
    <small>
      "It ends {wording.finish(offer.newcomer.after, plan.year)}"
      if @standing.is_late() {
        " · " <span class="danger">{wording.standing(@standing)}</span>
      }
    </small>
    for setback in offer.setbacks key setback.work.id {
      <small>
        <span class="danger">{wording.setback(setback.work.name, setback.standing())}</span>
      </small>
    }
    <Icon name={icons.arrow_right}/>
  </button>
}

fn describe(offer: Offer) -> Text {
  start = wording.date(offer.newcomer.work.start, plan.year)
  match offer.remedy {
    :rank(rank) => "Move it down to rank {rank + 1}"
    :start(_) => "Start it on {start}"
    :crew(most) => "Limit it to {wording.people(most)}"
    :effort(effort) => "Cut it to {wording.effort(effort)}"
    :extra_people(extra) => "Add {wording.people(extra)} to the team from {start}"
  }
}
