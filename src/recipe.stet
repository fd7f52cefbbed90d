// What fixes a night's workday: the seed and the repair that were saved when it was drawn. Every
// turn and every replay gets its workday here.
import ./workday { RepairRecord, Workday }

// Nobody is shown a seed, so no other module can look at this one.
pub type Recipe { seed: u64, pub readonly repair: RepairRecord }

pub fn Recipe.new(seed: u64, take repair: RepairRecord) -> Recipe { Recipe { seed, repair } }

// The seed gives the passengers, but can't give the repair's times. Older nights were drawn when a
// repair could start only from 09:00 to 16:00, and their seeds now give other starts.
//
// The seed does give the car, since the record has only its letter. It has always given the same
// car and the same passengers, and workday.tests checks that it still does.
pub fn Recipe.workday(self) -> Workday {
  claim result.passengers == workday.draw(@seed).passengers
  claim result.repair.car == workday.draw(@seed).repair.car
  claim result.repair.from == @repair.from.second and result.repair.until == @repair.until.second

  var drawn = workday.draw(@seed)
  drawn.repair.from = @repair.from.second
  drawn.repair.until = @repair.until.second
  drawn
}
