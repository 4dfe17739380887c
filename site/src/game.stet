// The kitten who's being raised, and the home that she's raised in.
import ./rules/room { Room }
import ./rules/weather { Seed }
import ./rules/winter { Home, Winter }

pub var name = "Mochi"
pub var home = Home { room: Room.furnished() }
pub var winter = Winter(new_seed())

pub live today = @winter.today(@home)

fn new_seed() -> Seed { u16.wrap(Random.below(65_536)) }

pub fn pass_day() { @winter.pass_day(@home) }
