// Advice about moving: where a family could go, and which moves would best mend their walks.
import ./agreeing
import ./census { FamilyId }
import ./moving { Agreement, Move }
import ./ring { Plot }
import ./village { Village }
import ./wishes

// The homes that the family on this plot would agree to go to.
pub fn destinations(village: Village, from: Plot) -> List<Plot> {
  claim every to: Plot { result.has(to) == agreeing.is_agreed(village, from, to) }

  home_plots(village).filter(to => agreement_to(village, from, to) is not none)
}

pub data Offer { from: Plot, to: Plot, move: Move, walks_mended: Int, contentment: Int }

// Whether the move would be agreed to, and would mend one of this family's walks.
spec fn helps(village: Village, family: FamilyId, from: Plot, to: Plot) -> Bool {
  opaque

  agreeing.is_agreed(village, from, to) and any id, person in village.census.people {
    person.pairing == family and agreeing.would_mend(village, id, from, to)
  }
}

// The best of the agreed moves that would mend one of this family's walks, whoever moves.
pub fn best_moves(village: Village, family: FamilyId, count: Size) -> List<Offer> {
  claim every offer in result { helps(village, family, offer.from, offer.to) }

  homes = home_plots(village)
  ends = village.parents_plots(family) + [village.doorstep_of(family)].filter_map(it => it)
  var offers = List<Offer>()
  for from in homes {
    for to in homes {
      if not ends.has(from) and not ends.has(to) { continue }
      agreement = agreement_to(village, from, to) else continue
      is_repeat = agreement.move.other is not none and to < from
      if not is_repeat and agreement.mended.any(change => change.family == family) {
        offers.push(offer_of(village, from, to, agreement))
      }
    }
  }

  offers.sort_by(offer => (-offer.walks_mended, -offer.contentment, offer.from, offer.to))
  offers.truncate(count)
  offers
}

fn offer_of(village: Village, from: Plot, to: Plot, agreement: Agreement) -> Offer {
  move = agreement.move
  var trial = copy village
  trial.exchange(move.from, move.to)
  contentment = wishes.contentment(wishes.survey(trial))
  Offer { from, to, move, walks_mended: agreement.mended.size, contentment }
}

fn agreement_to(village: Village, from: Plot, to: Plot) -> Agreement? {
  claim (result is not none) == agreeing.is_agreed(village, from, to)
  claim if result is some(agreement) {
    every change in agreement.mended { helps(village, change.family, from, to) }
  }

  moving.agree(village, from, to) catch _ { none }
}

fn home_plots(village: Village) -> List<Plot> {
  village.stock.buildings.filter(it => it.kind == :home and it.is_standing()).map(it => it.plot)
}
