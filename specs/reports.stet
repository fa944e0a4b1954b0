// Which reports are on record, and which new ones have to be accepted.

part of stockpile

spec fn Yard.has_pile(self, id: PileId, plan: PileSpec) -> Bool {
  @piles.get(id) is some(pile) and pile.pad.plan == plan
}

spec fn Yard.has_dig(self, id: DigId, time: Int, scoop: Scoop) -> Bool {
  @digs.get(id) is some(dig) and dig.time == time and dig.scoop == scoop
}

spec fn Yard.has_write_off(self, id: WriteOffId, time: Int, survey: Survey) -> Bool {
  @write_offs.get(id) is some(loss) and loss.time == time and loss.survey == survey
}

// Whether exactly this report was accepted and then cancelled.
spec fn Yard.is_cancelled_tip(self, tip: Tip) -> Bool {
  @cancelled_tips.get(tip.load) is some(tips) and tips.has(tip)
}

// Whether any tip of the load has been cancelled, even one that has since been corrected.
spec fn Yard.has_cancellation_for(self, load: LoadId) -> Bool {
  @cancelled_tips.get(load) is some(tips) and any tip in tips { tip.load == load }
}

spec fn Yard.was_ever_tipped(self, load: LoadId) -> Bool {
  @tips.has(load) or @has_cancellation_for(load)
}

spec fn Yard.can_tip(self, id: PileId, at: Point, kg: Int) -> Bool {
  1 <= kg <= 1_000_000_000 and @piles.get(id) is some(pile) and pile.pad.has(at)
}

spec fn Yard.can_dig(self, scoop: Scoop) -> Bool {
  @piles.get(scoop.pile) is some(pile)
    and pile.pad.has(scoop.at)
    and scoop.reach_mm >= 0
    and 1 <= scoop.kg <= pile.kg_reached(scoop.at, scoop.reach_mm)
}

// Whether `kg` is all the ore in the scoop's reach, and is too little.
spec fn Yard.falls_short(self, scoop: Scoop, kg: Int) -> Bool {
  @piles.get(scoop.pile) is some(pile)
    and kg == pile.kg_reached(scoop.at, scoop.reach_mm)
    and kg < scoop.kg
}

spec fn Yard.can_write_off(self, survey: Survey) -> Bool {
  @piles.get(survey.pile) is some(pile)
    and pile.pad.has(survey.at)
    and survey.reach_mm >= 0
    and survey.height_mm >= 0
}
