// Advice about moving: where a family could go, and which moves would best mend their walks.
import ./census { FamilyId }
import ./moving { Agreement, Removal }
import ./ring { Plot }
import ./village { Village }
import ./wishes

// The homes that the family on this plot would agree to go to.
pub fn destinations(village: Village, from: Plot) -> List<Plot> {
  home_plots(village).filter(to => agreement_to(village, from, to) is not none)
}

pub data Offer { from: Plot, to: Plot, removal: Removal, walks_mended: Int, contentment: Int }

// The best of the agreed moves that would mend one of this family's walks, whoever moves.
pub fn best_moves(village: Village, family: FamilyId, count: Size) -> List<Offer> {
  homes = home_plots(village)
  ends = village.parents_plots(family) + [village.doorstep_of(family)].filter_map(it => it)
  var offers = List<Offer>()
  for from in homes {
    for to in homes {
      if not ends.has(from) and not ends.has(to) { continue }
      agreement = agreement_to(village, from, to) else continue
      is_repeat = agreement.removal.other is not none and to < from
      if not is_repeat and agreement.mended.any(change => change.family == family) {
        offers.push(offer_of(village, from, to, agreement))
      }
    }
  }

  offers.sort_by(offer => (-offer.walks_mended, -offer.contentment, offer.from, offer.to))
  offers.truncate(count)
  offers
}

fn offer_of(village: Village, from: Plot, to: Plot, agreement: Agreement) -> Offer {
  removal = agreement.removal
  var trial = copy village
  trial.exchange(removal.from, removal.to)
  contentment = wishes.contentment(wishes.survey(trial))
  Offer { from, to, removal, walks_mended: agreement.mended.size, contentment }
}

fn agreement_to(village: Village, from: Plot, to: Plot) -> Agreement? {
  moving.agree(village, from, to) catch _ { none }
}

fn home_plots(village: Village) -> List<Plot> {
  village.stock.buildings.filter(it => it.kind == :home and it.is_standing()).map(it => it.plot)
}
