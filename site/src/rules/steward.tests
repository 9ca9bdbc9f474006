// A plain-minded player, for tests that need a village which has been cared for.
import ./outlook
import ./ring { Plot }
import ./stock { Building, Kind }
import ./voyage { Order, Voyage }
import ./walks { Walks }
import ./wishes { Wish }

pub fn stewarded(seed: u32, years: Int) -> Voyage {
  var voyage = Voyage(seed)
  for _ in 0..years {
    house_a_family(edit voyage)
    if voyage.village.year % 4 == 0 { provide(edit voyage, :orchard) }
    if voyage.village.year % 4 == 2 { provide(edit voyage, :school) }
    order(edit voyage, :wait)
  }

  voyage
}

fn order(edit voyage: Voyage, given: Order) {
  voyage.obey(given) catch _ { panic("the steward only gives orders that can be obeyed") }
}

fn house_a_family(edit voyage: Voyage) {
  prospect = outlook.prospects(voyage.village).first_where(it => not it.is_good()) else return
  if not salvage(edit voyage, :home) { return }
  sites = outlook.best_sites(voyage.village, prospect.family, 60).map(site => site.plot)
  plot = (sites + open_plots(voyage)).first_where(it => is_roomy(voyage, it)) else return
  order(edit voyage, :raise(:home, plot))
}

fn open_plots(voyage: Voyage) -> List<Plot> {
  taken = Set.of(standing(voyage).map(it => it.plot))
  List.filled_by(ring.plot_count, plot => Plot(plot)).filter(plot => not taken.has(plot))
}

fn standing(voyage: Voyage) -> List<Building> {
  voyage.village.stock.buildings.filter(it => it.is_standing())
}

fn is_roomy(voyage: Voyage, plot: Plot) -> Bool {
  standing(voyage).count(it => it.kind == :home and ring.are_touching(it.plot, plot)) <= 1
}

fn asks_for(wish: Wish, kind: Kind) -> Bool {
  (kind == :school and wish is :school(_)) or (kind == :orchard and wish is :orchard(_))
}

// Builds a school or an orchard beside a family that lacks one, if another lacks one too.
fn provide(edit voyage: Voyage, kind: Kind) {
  lacking = wishes.survey(voyage.village).filter(it => it.unmet().any(wish => asks_for(wish, kind)))
  home = lacking.get(1)?.home else return
  if not salvage(edit voyage, kind) { return }
  door = Walks(voyage.village.ground(), voyage.village.plot_of(home))
  plot = open_plots(voyage).min_by(it => door.minutes_from(it)) else return
  order(edit voyage, :raise(kind, plot))
}

// Takes down what nobody is using, until there are enough beams.
fn salvage(edit voyage: Voyage, kind: Kind) -> Bool {
  while voyage.village.stock.spare.size < kind.beams {
    households = wishes.survey(voyage.village)
    lived_in = voyage.village.homes.values().map(home => voyage.village.plot_of(home))
    idle = standing(voyage).filter(it => {
      it.kind != :lane
        and it.raised < voyage.village.year - 3
        and not lived_in.has(it.plot)
        and households.count(household => household.wishes_for(it.plot).any(wish => wish.is_met()))
          < if it.kind == :school { 2 } else { 1 }
    })

    doomed = idle.first() else return false
    order(edit voyage, :take_down(doomed.plot))
  }

  true
}
