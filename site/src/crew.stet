// How many workers are on the roof.

pub const max_crew = 30
pub type Crew = Int where 0 <= it <= max_crew
