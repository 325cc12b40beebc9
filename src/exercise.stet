// An exercise, as its crew knows it.
import ./briefing { Briefing }

pub type Name = Text where 1 <= it.char_count() <= 80

// A member. Names can't be changed, so it's safe to keep a copy.
pub data Person { id: Text, name: Text }

pub data Exercise { title: Name, coordinator: Person, is_seed_chosen: Bool, briefing: Briefing }

pub fn Exercise.has_in_crew(self, member_id: Str) -> Bool { @coordinator.id == member_id }
