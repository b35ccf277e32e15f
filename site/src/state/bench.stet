// The hat that's on the workbench, and what the player has done with it.
import ../rules/dealer { HatNumber, deal }
import ../rules/game { Game }

pub var number: HatNumber = 1
pub var current = Game(deal(@number))
