// Who a cat is. Her papers are made as she arrives, and never change.
import json { Json }
import ./weather { Seed }

// Cats are numbered as they arrive.
pub type Number = Int where it >= 1

pub const first_number: Number = 1

pub fn title_of(number: Number, name: Str) -> Text { "No. {number} {name}" }

// The cat whose winter another shares. Her name is copied, since she may go to a new home.
pub data Littermate { number: Number, name: Text }
pub Littermate is Json

pub data Papers { number: Number, littermate: Littermate? = none }
pub Papers is Json

// Tells one cat from another. Two tabs that can't save may each make a kitten with the same number.
pub data CatId { number: Number, seed: Seed }
